// Stories in which readers catch tags that only go by. helpers.tests says how to read a story.
import random
import sim
import ./helpers { Hotel, hotel_after, tag, tags }
import ./names { Name, Tag }
import ./stock

// ## A stray that's read again

test "a clean sheet that the out lane catches twice stays with its cart" {
  var hotel = hotel_after("closet-1 all; chute-1 all; out all; wait; in all; out 0; out 0")
  expect hotel.status("all") == "received washes=1"
  hotel.play("wait; closet-1 all; closet-1 all")
  expect hotel.status("all") == "stocked:1 washes=1"
}

test "a soiled sheet that the in lane catches twice stays with its cart" {
  var hotel = hotel_after("closet-1 all; chute-1 all; wait; in 0; in 0")
  expect hotel.status("all") == "soiled:1 washes=0"
  hotel.play("out all")
  expect hotel.status("all") == "at-laundry washes=0"
  hotel.play("wait; in all")
  expect hotel.status("all") == "received washes=1"
}

test "a cart of 200 gets one wash, though the other lane keeps catching 4% of it" (seed: u16) {
  var hotel = Hotel(sheets: 200), rng = random.new(Int(seed))
  cart = tags(0, 200)
  for reader in ["closet-2", "chute-2"] { hotel.pass(Name(reader), cart) }
  hotel.now += 24h
  for _ in 0..10 { hotel.pass("in", cart.filter(_ => rng.below(100) < 4)) }
  expect hotel.status("all") == "soiled:2 washes=0"

  hotel.pass("out", cart)
  hotel.now += 24h
  hotel.pass("in", cart)
  for _ in 0..10 { hotel.pass("out", cart.filter(_ => rng.below(100) < 4)) }
  expect hotel.status("all") == "received washes=1"

  hotel.now += 24h
  hotel.pass("closet-2", cart)
  expect hotel.status("all") == "stocked:2 washes=1"
}

test "a clean sheet that a chute keeps catching gets no wash" {
  var hotel = hotel_after("chute-1 0", sheets: 10)
  for _ in 1..each(2, 4) { hotel.play("chute-1 0") }
  expect hotel.status("0-9") == "received washes=0"
  hotel.play("wait; in 0-9; closet-1 0-9; closet-1 0-9")
  expect hotel.status("0-9") == "stocked:1 washes=0"
}

test "a sheet that a chute heard twice still gets the wash of a real trip" {
  var hotel = hotel_after("closet-1 all; chute-1 0; chute-1 0", sheets: 10)
  hotel.play("out 0; wait; in 0; closet-1 all; closet-1 all")
  expect hotel.status("0") == "stocked:1 washes=1" and hotel.status("1-9") == "stocked:1 washes=0"
}

test "a clean cart of 200 gets no wash, though a chute keeps catching 4% of it" (seed: u16) {
  var hotel = Hotel(sheets: 200), rng = random.new(Int(seed))
  cart = tags(0, 200)
  for _ in 0..10 { hotel.pass("chute-2", cart.filter(_ => rng.below(100) < 4)) }
  hotel.play("wait; in all; closet-2 all; closet-2 all")
  expect hotel.status("all") == "stocked:2 washes=0"
}

test "a chute that repeats part of a bundle that it doubted doesn't split it" {
  hotel = hotel_after("closet-1 all; chute-1 0-4; chute-1 {each("0", "1-4")}; out 0")
  expect hotel.status("all") == "stocked:1 washes=0"
}

test "a cart that's sent back is washed again" {
  hotel = hotel_after("closet-1 all; chute-1 all; out all; wait; in all; out all; wait; in all")
  expect hotel.status("all") == "received washes=2"
}

// ## A bundle that's still waiting

const one_bundle_leaves = "used; chute-1 0-9; chute-1 10-19; wait; out 0 10-19"

test "one tag of a waiting bundle doesn't leave with another bundle, unless it comes back too" {
  var hotel = hotel_after("used; chute-1 0-9; chute-1 10-19; out 0 10-19")
  expect hotel.status("0-9") == "soiled:1 washes=0"
  expect hotel.status("10-19") == "at-laundry washes=0"
  hotel.play("wait; in 0 10-19")
  expect hotel.status("0 10-19") == "received washes=1"
}

test "one tag stays with its waiting bundle, though the chute's read of them is still in doubt" {
  var hotel = hotel_after("closet-1 all; chute-1 0-9; chute-1 10-19; out 0 10-19")
  expect hotel.status("0-9") == "stocked:1 washes=0"
  expect hotel.status("10-19") == "at-laundry washes=0"
  hotel.play("wait; in 0 10-19")
  expect hotel.status("0 10-19") == "received washes=1"
}

test "a sheet that really left its bundle gets its wash, whatever else caught it as it left" {
  catcher = each("in", "chute-1", "closet-2")
  hotel = hotel_after("{one_bundle_leaves}; {catcher} 0; wait; in 0 10-19")
  expect hotel.status("0 10-19") == "received washes=1"
}

test "a sheet that really left its bundle gets its wash, though the in lane misses it" {
  hotel = hotel_after("{one_bundle_leaves}; wait; in 10-19; closet-1 0 10-19; closet-1 0 10-19")
  expect hotel.status("0 10-19") == "stocked:1 washes=1"
}

test "the last sheet of a bundle leaves with any other soiled linen" {
  hotel = hotel_after("used; chute-1 0-9; chute-1 10-19; out 1-9; out 0 10-19")
  expect hotel.status("all") == "at-laundry washes=0"
}

type Count = Int where 0 <= it <= 5

// A bundle, by how many of its sheets the out lane hears and how many it doesn't. Its closet
// may notice that they've gone before the chute hears them, or afterward, or not at all.
data Split { heard: Count, unheard: Count, noticed: Noticed }
type Noticed = before_chute | after_chute | not_yet
type Splits = List<Split> where it.size <= 8

test "all that the out lane hears with a cart leaves, except a waiting bundle's lone tag" (
  bundles: Splits,
  repeats: Count,
  is_heard_back: Bool,
) {
  var hotel = hotel_after("closet-1 all; chute-1 all"), end = 20
  var leaving = tags(0, 20), staying = List<Tag>(), heard = tags(0, 20)
  for split in bundles {
    bundle = tags(end, end + split.heard + split.unheard)
    delivery = tags(end, end + 2 * bundle.size)  // so that the bundle isn't most of its cart
    end += delivery.size
    hotel.add("sheet", delivery)
    hotel.pass("closet-1", delivery)
    if split.noticed is :before_chute { hotel.play("closet-1; closet-1; closet-1") }
    hotel.pass("chute-1", bundle)
    is_believed = split.noticed is :before_chute
    expect bundle.all(sheet => (hotel.state.item(sheet).stage is :soiled(1)) == is_believed)
    if split.noticed is :after_chute { hotel.play("closet-1; closet-1; closet-1") }

    heard.extend(bundle[..split.heard])
    leavers = if split.heard == 1 and bundle.size >= 3 { 0 } else { split.heard }
    leaving.extend(bundle[..leavers])
    staying.extend(bundle[leavers..])
  }

  stages = staying.map(sheet => hotel.state.item(sheet).stage)
  for _ in 0..=repeats {
    hotel.pass("out", heard)
    expect leaving.all(sheet => hotel.state.item(sheet).stage is :at_laundry)
    expect staying.map(sheet => hotel.state.item(sheet).stage) == stages
  }

  // If the lone tags did leave after all, they get their wash, even if the in lane misses them.
  hotel.play("wait")
  if is_heard_back { hotel.pass("in", heard) }
  hotel.play("closet-1; closet-1; closet-1")
  for _ in 0..2 { hotel.pass("closet-2", heard) }
  expect heard.all(sheet => hotel.state.item(sheet).washes == 1)
}

// ## A soiled cart that the in lane hears

test "a bundle that the in lane catches on its way out gets one wash" {
  hotel = hotel_after("used; chute-1 0-2; chute-1 3-19; wait; in 0-2; out all; wait; in all")
  expect hotel.status("all") == "received washes=1"
  for sheet in 0..20 {
    expect hotel.history_of(sheet).count(line => line.starts_with("washed")) == 1
  }
}

const back_unannounced = "closet-1 all; chute-1 all; wait; in all"

test "a cart that the out lane missed gets its wash" {
  hotel = hotel_after("{back_unannounced}; closet-1 all; closet-1 all")
  expect hotel.status("all") == "stocked:1 washes=1"
}

test "strays don't take sheets from a returning cart that the out lane missed" {
  strays = each("out 0", "out 0-2; out 0-2", "chute-1 0", "closet-2 0", "out 0; wait; closet-2 0")
  hotel = hotel_after("{back_unannounced}; {strays}; closet-1 all; closet-1 all")
  expect hotel.status("all") == "stocked:1 washes=1"
  expect hotel.history_of(0) == hotel.history_of(19)
}

test "a stray doesn't take a sheet from a returning cart, though it went down the chute alone" {
  var hotel = hotel_after("used; chute-1 0; chute-1 1-19; wait; in all")
  hotel.play("{each("out", "chute-1")} 0")
  expect hotel.status("all") == "soiled:1 washes=0"
  hotel.play("closet-1 all; closet-1 all")
  expect hotel.status("all") == "stocked:1 washes=1"
}

test "if strays crowd the in lane out of a sheet's last places, its read still counts" {
  var hotel = hotel_after("{back_unannounced}; out 0; chute-1 0; closet-2 0")
  hotel.play("closet-1 all; closet-1 all")
  expect hotel.status("all") == "stocked:1 washes=1"
  expect hotel.history_of(0)[3..] == ["washed received", "moved stocked:1"]
}

test "a sheet that the out lane missed gets its wash, though three floors' readers catch it" {
  var hotel = hotel_after("{back_unannounced}; chute-1 0; closet-2 0; chute-2 0")
  hotel.play("closet-1 all; closet-1 all")
  expect hotel.status("all") == "stocked:1 washes=1"
}

type Sheet = Int where 0 <= it < 20
type Sheets = List<Sheet> where it.size <= 4
type Runs = List<(Sheet, Sheet)> where it.size <= 4

// This reader misses the sheets from 0 to `last_missed`.
data Fault { reader: Text, last_missed: Sheet }

fn Hotel.pass_with_fault(edit self, reader: Name, sheets: [Tag], fault: Fault) {
  @pass(reader, sheets.filter(sheet => reader != fault.reader or sheet > tag(fault.last_missed)))
}

test "one trip is one wash, whatever the in lane catches first and whichever reader misses" (
  caught_soiled: Runs,
  caught_clean: Sheets,
  last_missed: Sheet,
) {
  bundle_size = sim.one_of([2, 3, 5, 10, 20])
  fault = Fault { reader: sim.one_of(["none", "chute-1", "out", "in"]), last_missed }
  var hotel = hotel_after("used")
  for bundle in tags(0, 20).chunks(bundle_size) { hotel.pass_with_fault("chute-1", bundle, fault) }
  hotel.play("wait")
  for (a, b) in caught_soiled { hotel.play("in {min(a, b)}-{max(a, b)}") }
  hotel.pass_with_fault("out", tags(0, 20), fault)
  hotel.play("wait")
  hotel.pass_with_fault("in", tags(0, 20), fault)
  for sheet in caught_clean { hotel.play("out {sheet}") }
  hotel.play("closet-1 all; closet-1 all")
  expect hotel.status("all") == "stocked:1 washes=1"
}

type OneOrTwo = List<Sheet> where 1 <= it.size <= 2
type Strays = List<OneOrTwo> where it.size <= 6

test "a stray or two take nothing from a returning cart, whatever bundles it left as" (
  bundle_starts: List<Sheet>,
  strays: Strays,
) {
  var hotel = hotel_after("used")
  edges = Set.of(bundle_starts.map(start => Int(start)) + [0, 20]).keys().sorted()
  for i in 1..edges.size { hotel.pass("chute-1", tags(edges[i - 1], edges[i])) }
  hotel.play("wait; in all")
  for caught in strays {
    hotel.pass(Name(sim.one_of(["out", "chute-1"])), caught.map(sheet => tag(sheet)))
  }

  expect hotel.status("all") == "soiled:1 washes=0"
  hotel.play("closet-1 all; closet-1 all")
  expect hotel.status("all") == "stocked:1 washes=1"
}

test "a returning cart of 100 pairs gets its wash, though the out lane keeps catching 4%" (
  seed: u16,
) {
  var hotel = Hotel(sheets: 200), rng = random.new(Int(seed))
  cart = tags(0, 200)
  hotel.play("closet-2 all; closet-2; closet-2; closet-2")
  for pair in cart.chunks(2) { hotel.pass("chute-2", pair) }
  hotel.play("wait; in all")
  for _ in 0..10 { hotel.pass("out", cart.filter(_ => rng.below(100) < 4)) }
  for _ in 0..2 { hotel.pass("closet-2", cart) }
  expect hotel.status("all") == "stocked:2 washes=1"
}

type Corridor = Int where 0 <= it < 4
type Route = List<Corridor> where it.size <= 12

test "a wash waits for the shelf, however many readers catch the sheet on its way" (route: Route) {
  var hotel = hotel_after(each(back_unannounced, "{one_bundle_leaves}; wait; in 10-19"))
  readers = ["closet-2", "chute-2", "closet-3", "chute-3"]
  for corridor in route { hotel.play("{readers[corridor]} 0") }
  hotel.play("closet-1 0; closet-1 0")
  expect hotel.status("0") == "stocked:1 washes=1"
}

// ## A bundle that the chute doubted

test "one stray doesn't make clean stock of a dirty sheet that the chute doubted" {
  var hotel = hotel_after("closet-1 all; chute-1 0-4", sheets: 10)
  for _ in 0..3 { hotel.play("closet-1 5-9") }
  hotel.play("wait; in 0-2; closet-2 0")
  expect hotel.status("0-4") == "in-use:1 washes=0"
  expect stock.by_floor(hotel.state, hotel.now, 1h)[(2, "sheet")].clean == 0
}

test "strays don't take sheets from a bundle that the chute doubted, once it's back" {
  var hotel = hotel_after("closet-1 all; chute-1 0-9", sheets: 10, towels: 20)
  for _ in 0..3 { hotel.play("closet-1 10-29") }
  hotel.play("wait; in 0-9")
  hotel.play(each("out 0-2", "chute-1 0", "chute-1 0-4", "closet-2 0; chute-1 0"))
  expect hotel.status("0-9") == "in-use:1 washes=0"
  hotel.play("closet-1 all; closet-1 all")
  expect hotel.status("0-9") == "stocked:1 washes=1"
}

type BundleSize = Int where 3 <= it <= 10

table Catcher  | reader: Str {
  out_lane     | "out"
  chute        | "chute-1"
  other_closet | "closet-2"
}

type Catches = List<(Catcher, Sheet)> where it.size <= 4

test "after the in lane, strays do to a doubted bundle just what they'd do to a believed one" (
  size: BundleSize,
  last_heard: Sheet,
  catches: Catches,
) {
  dropped = "chute-1 0-{size - 1}"
  var doubted = hotel_after("closet-1 all; {dropped}; closet-1; closet-1; closet-1")
  var believed = hotel_after("used; {dropped}")
  arrival: List<Text> = ["wait; in 0-{size / 2 + last_heard % (size - size / 2)}"]
  strays = catches.map(((catcher, sheet)) => "{catcher.reader} {sheet % (size / 2 + 1)}")
  for step in arrival + strays + ["closet-1 all", "closet-1 all"] {
    doubted.play(step)
    believed.play(step)
    for sheet in 0..size {
      expect doubted.status("{sheet}").replace("in-use", "soiled") == believed.status("{sheet}")
    }
  }
}

// ## A returning cart that the out lane missed part of

test "a stray doesn't take from a returning cart the sheet that the out lane missed" {
  (missed, rest) = each(("0", "1-9"), ("0-1", "2-9"))
  var hotel =
    hotel_after("used; chute-1 {missed}; chute-1 {rest}; out {rest}; wait; in 0-9", sheets: 10)
  hotel.play("{each("out", "chute-1")} {missed}")
  expect hotel.status("0-9") == "soiled:1 washes=0, received washes=1"
  has_really_left = each(false, true)
  if has_really_left { hotel.play("wait; in {missed}") }
  hotel.play("closet-1 0-9; closet-1 0-9")
  expect hotel.status("0-9") == "stocked:1 washes=1"
}

type Passes = List<(Catcher, OneOrTwo)> where it.size <= 6

test "a stray or two take nothing from a returning cart, however its sheets were heard leaving" (
  bundle_starts: List<Sheet>,
  missed_by_chute: Sheets,
  missed_by_out_lane: Sheets,
  heard_again: Sheets,
  strays: Passes,
) {
  var hotel = hotel_after("used")
  edges = Set.of(bundle_starts.map(start => Int(start)) + [0, 20]).keys().sorted()
  for i in 1..edges.size {
    hotel.pass("chute-1", without(tags(edges[i - 1], edges[i]), missed_by_chute))
  }

  hotel.pass("out", without(tags(0, 20), missed_by_out_lane))
  hotel.play("wait; in all")
  hotel.pass("in", heard_again.map(sheet => tag(sheet)))
  before = tags(0, 20).map(sheet => hotel.state.item(sheet).stage)

  // The out lane bears out a chute's read of a received sheet, which is one of README.md's limits.
  var past_chute = List<Sheet>()
  for (catcher, caught) in strays {
    if catcher is :chute {
      past_chute.extend(caught.filter(sheet => before[sheet] is :received))
    }

    heard = caught.map(sheet => tag(sheet))
    hotel.pass(
      Name(catcher.reader),
      if catcher is :out_lane { without(heard, past_chute) } else { heard },
    )
    if catcher is :other_closet { hotel.play("closet-2; closet-2; closet-2") }
    expect tags(0, 20).map(sheet => hotel.state.item(sheet).stage) == before
  }

  hotel.play("closet-1 all; closet-1 all")
  expect hotel.status("all") == "stocked:1 washes=1"
}

fn without(sheets: [Tag], missed: [Sheet]) -> List<Tag> {
  sheets.filter(sheet => not missed.any(number => tag(number) == sheet))
}

test "a sheet that the out lane missed goes wherever most of its returning cart does" {
  (reader, state) = each(("closet-1", "stocked:1"), ("out", "at-laundry"))
  hotel = hotel_after("used; chute-1 0; chute-1 1-19; out 1-19; wait; in all; {reader} 0-10")
  for sheet in 0..=10 { expect hotel.state_of(sheet) == state }
}

// ## A closet's read that its sweeps disprove

test "a soiled sheet that goes by a closet twice isn't clean stock" {
  var hotel = hotel_after("closet-1 all; chute-1 all; closet-2 0")
  for _ in 0..4 { hotel.play("closet-2") }
  hotel.play("closet-2 0")
  expect hotel.status("all") == "soiled:1 washes=0"
  expect stock.by_floor(hotel.state, hotel.now, 1h)[(2, "sheet")].clean == 0
}

test "a sheet that's moved to another closet is stocked there, though a sweep misses it" {
  hotel = hotel_after("closet-1 all; closet-2 0; closet-2; closet-2 0")
  expect hotel.status("0") == "stocked:2 washes=0"
}

type Sweep = other_hears | other_misses | own_misses
type Sweeps = List<Sweep> where it.size <= 30

test "a closet stocks a lone sheet just when it hears it twice, fewer than three misses apart" (
  sweeps: Sweeps,
) {
  start = each("wait", "closet-1 all", "used", "closet-1 all; chute-1 all", "out all; wait")
  var hotel = hotel_after("{start}; closet-2 0"), missed_by_own = 0, missed_by_other = 0
  var expected = hotel.state_of(0)
  for sweep in sweeps {
    match sweep {
      :own_misses => {
        hotel.play("closet-1")
        missed_by_own += 1
        if expected == "stocked:1" and missed_by_own == 3 { expected = "in-use:1" }
      }
      :other_misses => {
        hotel.play("closet-2")
        missed_by_other += 1
        if expected == "stocked:2" and missed_by_other == 3 { expected = "in-use:2" }
      }
      :other_hears => {
        hotel.play("closet-2 0")
        if missed_by_other < 3 { expected = "stocked:2" }
        missed_by_other = 0
      }
    }

    expect hotel.state_of(0) == expected
  }
}

// ## A written-off sheet

test "written-off sheets that the in lane catches on their way out get one wash" {
  var hotel = hotel_after("used; chute-1 0-2; chute-1 3-19; wait; writeoff 0-2; in 0-2; out all")
  expect hotel.status("all") == "at-laundry washes=0"
  hotel.play("wait; in all")
  expect hotel.status("all") == "received washes=1"
}

test "a write-off doesn't cost a sheet the wash that was waiting for its shelf" {
  trip = each(back_unannounced, "{one_bundle_leaves}; wait")
  expect hotel_after("{trip}; writeoff 0; closet-1 0").status("0") == "stocked:1 washes=1"
}
