// Only for records that have the first version of an item. The store upgrades each as it reads it.
part of items

// In `sweeps_missed`, the units count its own closet's misses, and the tens a doubted closet's.
const doubted_miss = 10

type ItemV1 {
  kind: Name,
  stage: Stage = :received,
  is_written_off: Bool = false,
  washes: Size = 0,
  confirmed_at: Moment,
  trail: List<SightingV1> = [],
  cart: Cart,
  doubted: SightingV1? = none,
  fall: Fall? = none,  // a chute's doubted read, once a later doubt has replaced it
  intake_size: Size = 0,
  sweeps_missed: Int = 0,
  new_tag: Tag? = none,
}
  claim @sweeps_missed >= 0
  claim if @stage is :stocked(_) { @sweeps_missed % doubted_miss < 3 }

pub ItemV1 is store.Row

// Before there was `ended`, every read was timed at its movement's end.
data SightingV1 { place: Place, at: Moment, ended: Moment? = none }

data Fall { floor: Floor, ended: Moment }

fn ItemV1.upgrade(take self) -> Item {
  claim never panics

  doubted_bundle = @doubted_bundle()
  Item {
    kind: @kind,
    stage: @stage,
    is_written_off: @is_written_off,
    washes: @washes,
    confirmed_at: @confirmed_at,
    trail: @trail.map(seen => seen.upgrade()),
    cart: @cart,
    doubted: @doubted.map(seen => seen.upgrade()),
    doubted_bundle,
    intake_size: @intake_size,
    shelf_misses: @sweeps_missed % doubted_miss,
    doubt_misses: @sweeps_missed / doubted_miss,
    new_tag: @new_tag,
  }
}

fn SightingV1.upgrade(self) -> Sighting {
  Sighting { place: @place, at: @at, ended: @ended else @at }
}

fn ItemV1.doubted_bundle(self) -> BundleId? {
  if @stage is not :stocked(_) | :in_use(_) { return none }
  if @doubted is some(seen) and seen.place is :chute(floor) {
    return :at_chute(floor, seen.upgrade().ended)
  }

  fall = try @fall
  :at_chute(fall.floor, fall.ended)
}
