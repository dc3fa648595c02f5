// These tests run the real main on a simulated network, disk and clock.
import io
import tasks
import time
import server/scenarios {
  checkpoint, kill, move_clock, power_loss, send_sigterm, set_disk_fault, start, udp_connect_to,
  wait, write_bytes,
}
import ./helpers { numbers_in, reader_key, signed }
import ./older_records/older_build

with scenarios

const token = "0123456789abcdef0123"

const addresses: List<Text> = ["--listen", "127.0.0.1:8090", "--readers", "127.0.0.1:8091"]
const secrets: List<Text> = ["SUPERVISORS=ann:{token}", "READER_KEY={reader_key}"]
const usual_flags: List<Text> = ["--min-wash", "1m"]
const quick_wash: List<Text> = ["--min-wash", "30s"]

fn with_server(flags: [Text] = usual_flags, scenario: fn()) {
  scenarios.run(main, settings: addresses[..] + secrets + flags, scenario)
}

// Sends a line on the named connection, which stays open, and returns the reply.
fn send(connection: Str, line: Str) -> Text {
  write_bytes(connection, "{line}\n", 10s).bytes().utf8_lossy().trim_end()
}

fn sign_in(connection: Str) { expect send(connection, "LOGIN {token}") == "OK hello ann" }

// Sends one request on a connection of its own.
fn ask(request: Str) -> Text {
  sign_in("supervisor")
  reply = send("supervisor", request)
  scenarios.close("supervisor")
  reply
}

test "added items survive a power failure, and adding them again changes nothing" {
  with_server(() => {
    expect ask("ADD sheet A001 a002 A002") == "OK added 2"
    power_loss()
    start([])
    expect ask("ADD sheet A002 A003") == "OK added 1"
    expect ask("ITEM a002").starts_with("OK 1\nA002 sheet")
    expect ask("HISTORY A002").ends_with("Z added received")
    expect ask("HISTORY A002 2") == "OK 0"
    expect ask("HISTORY A009") == "ERR unknown_tag"
  })
}

test "a tag can't be given to a second kind, and the rest of that request is dropped" {
  with_server(() => {
    expect ask("ADD sheet A001") == "OK added 1"
    expect ask("ADD towel B001 A001") == "ERR other_kind"
    expect ask("ITEM B001") == "ERR unknown_tag"
  })
}

test "when supervisors add the same tag at once, one of them gets it" {
  with_server(() => {
    for name in ["sheet", "towel"] { sign_in(name) }
    replies = simulate(only: [], () => {
      tasks.map(["sheet", "towel"], kind => send(kind, "ADD {kind} A001"))
    })

    expect replies.sorted() == ["ERR other_kind", "OK added 1"]
  })
}

test "a client that doesn't sign in is turned away, and its later lines aren't run" {
  (first_line, error) = each(
    ("HELLO", "login_first"),
    ("ADD sheet A001", "login_first"),
    ("LOGIN", "login_first"),
    ("LOGIN {token}x", "bad_token"),
  )
  with_server(() => {
    reply = write_bytes("stranger", "{first_line}\nADD sheet A001\n", 1s)
    expect reply.bytes() == "ERR {error}\n" and reply.is_closed()
    expect ask("ITEM A001") == "ERR unknown_tag"
  })
}

test "a shutdown doesn't wait for an idle supervisor" {
  with_server(() => {
    sign_in("idle")
    expect send("idle", "TYPO") == "ERR unknown_command"
    expect send("idle", "ITEM A001") == "ERR unknown_tag"
    since = checkpoint()
    send_sigterm()
    expect since.exit_codes() == [0] and checkpoint().at - since.at < 1000
  })
}

test "a supervisor installs and retires readers" {
  with_server(() => {
    expect ask("READER east closet 3") == "OK installed"
    expect ask("READER out dock-out") == "OK installed"
    expect ask("RETIRE out") == "OK retired"
    expect ask("RETIRE out") == "ERR unknown_reader"
    expect ask("READERS") == "OK 1\neast closet:3:east heard=never"
  })
}

test "a bad setting stops the server before it makes a folder for its records" {
  (key, flags, complaint) = each(
    ("", "", "READER_KEY isn't set"),
    ("READER_KEY={reader_key[..15]}", "", "READER_KEY needs at least 16 bytes"),
    ("READER_KEY={reader_key}", "--min-wash 0s", "--min-wash has to be more than 0s"),
  )
  scenarios.run(main, autostart: false, settings: ["SUPERVISORS=ann:{token}"], () => {
    server = scenarios.start_command("{key} {addresses.join(" ")} --data records {flags}")
    expect server.wait_for_exit(1s) == 2 and server.stderr().contains(complaint)
    expect not io.exists("records")

    start(addresses + ["--data", "records", "READER_KEY={reader_key}"])
    expect io.exists("records")
  })
}

// ## Readers

// Sheets go by their last digit, so "0-2" is the tags A000, A001 and A002.
fn sheets(list: Str) -> Text { numbers_in(list).map(number => "A00{number}").join(" ") }

const three_sheets = sheets("1-3")
const ten_sheets = sheets("0-9")

// chute-0 is lower down the same chute as chute-1.
fn install_readers() {
  for reader in [
    "closet-1 closet 1", "closet-2 closet 2", "chute-1 chute 1", "chute-0 chute 0", "out dock-out",
    "in dock-in",
  ] {
    expect ask("READER {reader}") == "OK installed"
  }
}

// Runs a server that has those readers, and one delivery of sheets.
fn with_hotel(flags: [Text] = usual_flags, delivery: Str = three_sheets, scenario: fn()) {
  with_server(flags, () => {
    install_readers()
    expect ask("ADD sheet {delivery}") == "OK added {delivery.words().count()}"
    scenario()
  })
}

fn burst(reader: Str, tags: Str) -> Text { signed("{reader} {Clock.now().ms()} {tags}") }

fn transmit(bytes: Str, from: Str = "reader") {
  udp_connect_to(from, 8091)
  expect write_bytes(from, bytes, 10ms).bytes().is_empty()
}

// The reader sends one burst, and its movement ends.
fn pass(reader: Str, tags: Str) {
  transmit(burst(reader, tags))
  wait(12s)
}

fn has_status(tag: Str, status: Str) -> Bool { ask("ITEM {tag}").contains(" sheet {status}") }

fn all_have_status(tags: Str, status: Str) -> Bool {
  tags.words().list().all(tag => has_status(tag, status))
}

fn expect_stock_on_floor_1(counts: Str) {
  expect ask("STOCK") == "OK 2\n1 sheet {counts}\n2 sheet clean=0 unconfirmed=0 in-use=0"
}

// An item's history, without the numbers and times.
fn history_of(tag: Str) -> List<Text> {
  ask("HISTORY {tag}").lines()[1..].map(line => line.words().list()[2..].join(" "))
}

test "a cart's bursts make one movement, even across a power failure" {
  with_hotel(() => {
    transmit(burst("closet-1", "A001"))
    power_loss()
    start([])
    transmit(burst("closet-1", "A002 FFFF"))
    expect has_status("A001", "received")
    wait(12s)
    expect has_status("A001", "stocked:1") and has_status("A003", "received")
  })
}

test "a copy of a stray's datagram isn't a second read, even after a restart" {
  with_hotel(() => {
    stray = burst("closet-1", "A001")
    transmit(stray)
    wait(12s)
    send_sigterm()
    start([])
    transmit(stray)
    wait(12s)
    expect has_status("A001", "received")

    pass("closet-1", "A001")
    expect has_status("A001", "stocked:1")
  })
}

test "copies of a datagram don't stretch its movement into a wash" {
  with_hotel(() => {
    pass("out", three_sheets)
    leaving = burst("in", three_sheets)
    for _ in 0..12 {
      transmit(leaving)
      wait(5s)
    }

    wait(12s)
    expect has_status("A001", "at-laundry washes=0")
  })
}

test "a copy of a datagram moves nothing once its reader has been moved" {
  (pause, is_retired) = (each(0s, 12s), each(false, true))
  with_hotel(() => {
    sweep = burst("closet-1", three_sheets)
    transmit(sweep)
    wait(pause)
    before = ask("HISTORY A001")
    if is_retired { expect ask("RETIRE closet-1") == "OK retired" }
    power_loss()
    start([])
    expect ask("READER closet-1 dock-out") == "OK installed"
    transmit(sweep)
    wait(12s)
    expect ask("HISTORY A001") == before

    pass("closet-1", three_sheets)
    expect has_status("A001", "at-laundry")
  })
}

test "a write-off is all or nothing, and a read undoes it after a restart" {
  with_hotel(() => {
    expect ask("WRITEOFF A002 FFFF") == "ERR unknown_tag"
    expect ask("WRITEOFF A001") == "OK written-off 1"
    power_loss()
    start([])
    expect has_status("A001", "written-off") and has_status("A002", "received")

    pass("chute-1", "A001")
    expect history_of("A001")
      == ["added received", "written-off received", "returned received", "moved soiled:1"]
  })
}

test "the supervisor reads clean stock by floor" {
  with_hotel(() => {
    expect ask("READER closet-12 closet 12") == "OK installed"
    pass("closet-12", "A001 A002")
    expect ask("STOCK").lines() == [
      "OK 3",
      "1 sheet clean=0 unconfirmed=0 in-use=0",
      "2 sheet clean=0 unconfirmed=0 in-use=0",
      "12 sheet clean=2 unconfirmed=0 in-use=0",
    ]
    expect ask("COUNT")
      == "OK 6\nreceived 1\nstocked 2\nin-use 0\nsoiled 0\nat-laundry 0\nwritten-off 0"

    move_clock(1h)
    expect ask("STOCK").ends_with("12 sheet clean=0 unconfirmed=2 in-use=0")
  })
}

test "the supervisor reads what's overdue, where it was last seen and where linen is lost" {
  with_hotel(() => {
    for reader in ["closet-1", "chute-1", "out"] { pass(reader, three_sheets) }
    move_clock(119h)
    pass("in", "A001 A002")
    expect ask("OVERDUE") == "OK 0"

    move_clock(1h)
    reply = ask("OVERDUE")
    expect reply.starts_with("OK 1\nA003 sheet at-laundry washes=0 confirmed=")
    trail = reply.cut_text(" seen=").1 else panic("no trail")
    expect trail.split(',').map(seen => seen.cut('@').0)
      == ["dock-out", "chute:1", "closet:1:closet-1"]
    expect ask("OVERDUE A003") == "OK 0"
    expect ask("LOSSES") == "OK 1\nat-laundry sheet overdue=1 written-off=0"
  })
}

test "two closets keep their own counts of the sweeps that miss a sheet, even across a crash" {
  with_hotel(quick_wash, ten_sheets, () => {
    pass("closet-1", ten_sheets)
    pass("closet-2", sheets("0-1"))
    for _ in 0..2 { pass("closet-1", sheets("2-9")) }
    for _ in 0..2 { pass("closet-2", "") }
    kill()
    start([])
    expect all_have_status(ten_sheets, "stocked:1")

    pass("closet-2", "A001")
    pass("closet-1", sheets("2-9"))
    pass("closet-2", sheets("0-1"))
    expect has_status("A000", "in-use:1 washes=0") and has_status("A001", "stocked:2 washes=0")
    expect all_have_status(sheets("2-9"), "stocked:1 washes=0")
  })
}

test "a retired closet keeps its par, and its stock until that's stale, but its floor is blind" {
  with_hotel(quick_wash + ["--stale-stock", "60s"], ten_sheets, () => {
    expect ask("PAR 1 sheet 4") == "OK par-set"
    pass("closet-1", ten_sheets)
    expect ask("RETIRE closet-1") == "OK retired"
    expect_stock_on_floor_1("clean=10 unconfirmed=0 in-use=0")
    expect ask("PARS") == "OK 1\n1 sheet par=4"
    expect ask("RESTOCK") == "OK 2\nsheet check floor=1\nsheet total short=0 dock-left=0 due=0"
    wait(1m)
    expect_stock_on_floor_1("clean=0 unconfirmed=10 in-use=0")
  })
}

test "installing a reader where it is changes nothing, and moving it leaves its stock behind" {
  with_hotel(quick_wash, ten_sheets, () => {
    heard =
      "closet-1 closet:1:closet-1 heard={time.format(Moment.from_seconds(Clock.now().seconds()))}"
    transmit(burst("closet-1", ten_sheets))
    wait(2s)
    expect ask("READERS").lines().has(heard)
    expect ask("READER closet-1 closet 1") == "OK installed"
    expect ask("READERS").lines().has(heard)
    wait(12s)
    expect all_have_status(ten_sheets, "stocked:1")

    expect ask("READER closet-1 closet 3") == "OK installed"
    expect ask("READERS").lines().has("closet-1 closet:3:closet-1 heard=never")
    expect all_have_status(ten_sheets, "stocked:1")
  })
}

test "a burst may have 8,192 bytes, and no more" {
  (size, is_heard) = each((8_192, true), (8_193, false))
  with_hotel(quick_wash, ten_sheets, () => {
    padding = " ".repeat(size - burst("closet-1", ten_sheets).size)
    pass("closet-1", ten_sheets + padding)
    expect all_have_status(ten_sheets, if is_heard { "stocked:1" } else { "received" })
    expect ask("READERS").lines().has("closet-1 closet:1:closet-1 heard=never") == not is_heard
  })
}

test "a forged burst moves nothing" {
  with_hotel(() => {
    transmit(burst("closet-1", "A001").replace("A001", three_sheets))
    pass("nobody", three_sheets)
    expect has_status("A001", "received")
    expect ask("READERS").count("heard=never") == 6
  })
}

test "the collector carries on once a full disk has room" {
  with_hotel(() => {
    transmit(burst("closet-1", three_sheets))
    set_disk_fault(:full)
    wait(15s)
    expect has_status("A001", "received")
    set_disk_fault(:ok)
    wait(15s)
    expect has_status("A001", "stocked:1")
  })
}

fn sweep_new_closets(count: Int) {
  for number in 0..count { expect ask("READER c{number} closet 9") == "OK installed" }
  for number in 0..count { transmit(burst("c{number}", "")) }
}

test "a stray that's heard all through one movement is one read, though many sweeps end" {
  with_hotel(() => {
    sweep_new_closets(60)
    set_disk_fault(:slow(250ms))
    for _ in 0..40 {
      transmit(burst("closet-1", "A001"))
      wait(1s)
    }

    set_disk_fault(:ok)
    wait(12s)
    expect has_status("A001", "received")
  })
}

// The cart is only believed if most of it is in one movement, and a lost burst leaves a sheet
// behind.
test "a slow cart is one whole movement, however much else there is to settle" {
  set_time_limit(120s)
  (closets, delay) = each((10, 10ms), (100, 150ms), (20, 900ms))
  pause = each(1s, 3s)
  with_hotel(() => {
    cart = helpers.tags(0, 30)
    expect ask("ADD sheet {cart.join(" ")}") == "OK added 30"
    sweep_new_closets(closets)
    set_disk_fault(:slow(delay))
    for tag in cart {
      transmit(burst("out", tag))
      wait(pause)
    }

    set_disk_fault(:ok)
    wait(12s)
    expect ask("COUNT").lines().has("at-laundry 30")
  })
}

test "readers and a supervisor may all act at once" {
  with_hotel(() => {
    simulate(only: [], () => {
      _ = tasks.all(
        () => transmit(burst("closet-1", three_sheets), from: "closet-1"),
        () => transmit(burst("chute-1", "A002"), from: "chute-1"),
        () => ask("ADD sheet A003 A004"),
      )
    })

    wait(12s)
    expect has_status("A002", "stocked:1") and has_status("A004", "received")
  })
}

// This runs many times, with a crash, a power loss or a bad disk at each write in turn.
test "whatever fails, a trip to the laundry is one wash" {
  set_time_limit(120s)
  with_hotel(() => {
    pass("out", three_sheets)
    wait(1m)
    simulate(() => pass("in", three_sheets))

    pass("in", three_sheets)
    for tag in three_sheets.words() {
      expect has_status(tag, "received washes=1")
      expect ask("HISTORY {tag}").count("washed") == 1
    }
  })
}

test "whatever fails, a read from before an outage isn't taken for one after it" {
  set_time_limit(120s)
  with_hotel(() => {
    pass("out", three_sheets)
    transmit(burst("in", three_sheets))  // It catches the cart on its way out.
    send_sigterm()
    wait(2m)
    start([])
    simulate(() => transmit(burst("in", "")))

    wait(12s)
    expect has_status("A001", "at-laundry washes=0")
  })
}

test "whatever fails, a write-off is all or nothing, and one that's confirmed is kept" {
  set_time_limit(120s)
  with_hotel(() => {
    sign_in("ann")
    reply = simulate(() => send("ann", "WRITEOFF A001 A002"))
    power_loss()
    start([])
    is_saved = has_status("A001", "written-off")
    expect has_status("A002", "written-off") == is_saved
    expect is_saved or not reply.starts_with("OK")
  })
}

test "no reply and no line of the log gives away the readers' key or a token" {
  with_hotel(() => {
    since = checkpoint()
    genuine = burst("closet-1", three_sheets)
    transmit("{"0".repeat(64)}{genuine[64..]}")
    var told = send("stranger", "LOGIN {token}x")
    expect told == "ERR bad_token"
    for request in ["READERS", "STOCK", "COUNT", "ITEM A001", "HISTORY A001", "LOGIN {token}"] {
      told += ask(request)
    }

    expect since.was_logged("bad_signature")
    for secret in [reader_key, token, genuine[..64]] {
      expect not told.contains(secret) and since.places_reached(secret).is_empty()
    }
  })
}

// ## Movements that overlap

const ten_towels = ten_sheets.replace("A", "B")

fn add_towels_and_a_par() {
  expect ask("ADD towel {ten_towels}") == "OK added 10"
  expect ask("PAR 1 sheet 10") == "OK par-set"
}

// closet-1 stocks them, and then misses them until they're in use.
fn take_to_rooms(tags: Str) {
  pass("closet-1", tags)
  for _ in 0..3 { pass("closet-1", "") }
}

// A second goes by. The reader hears another towel in every eighth.
fn keep_busy(reader: Str, second: Int) {
  if second > 0 and second % 8 == 0 { transmit(burst(reader, "B00{second / 8}")) }
  wait(1s)
}

test "a busy reader doesn't pull linen back from the laundry" {
  is_chute_busy = each(true, false)
  with_hotel(quick_wash, ten_sheets, () => {
    add_towels_and_a_par()
    take_to_rooms("{ten_sheets} {ten_towels}")
    for second in 0..=72 {
      if second == (if is_chute_busy { 0 } else { 20 }) { transmit(burst("chute-1", ten_sheets)) }
      if second == 65 { transmit(burst("out", ten_sheets)) }
      keep_busy(if is_chute_busy { "chute-1" } else { "out" }, second)
    }

    wait(12s)
    expect all_have_status(ten_sheets, "at-laundry")
    expect ask("RESTOCK").ends_with("sheet total short=10 dock-left=0 due=10")
    wait(30s)
    for _ in 0..2 { pass("closet-1", ten_sheets) }
    expect all_have_status(ten_sheets, "stocked:1 washes=1")
  })
}

test "linen is soiled on the floor that heard it first, even across a crash" {
  crash_after = each(0s, 8s, 20s)
  with_hotel(quick_wash, ten_sheets, () => {
    take_to_rooms(ten_sheets)
    transmit(burst("chute-1", sheets("0-3")))
    wait(1s)
    transmit(burst("chute-0", sheets("0-3")))
    wait(4s)
    transmit(burst("chute-1", "A004"))
    wait(crash_after)
    kill()
    start([])
    wait(12s)
    expect all_have_status(sheets("0-4"), "soiled:1")
  })
}

test "a read from before a write-off doesn't undo it, even after a crash" {
  is_killed = each(false, true)
  with_hotel(quick_wash, ten_sheets, () => {
    transmit(burst("closet-1", ten_sheets))
    wait(3s)
    expect ask("WRITEOFF A000") == "OK written-off 1"
    if is_killed {
      kill()
      start([])
    }

    wait(12s)
    expect history_of("A000") == ["added received", "written-off received"]
    expect ask("STOCK").contains("1 sheet clean=9 ")
    expect ask("LOSSES") == "OK 1\nreceived sheet overdue=0 written-off=1"
  })
}

test "a write-off among two chutes' crossing reads keeps its place, even across a crash" {
  with_hotel(quick_wash, ten_sheets, () => {
    take_to_rooms(ten_sheets)
    for (reader, heard) in [("chute-1", "0-1"), ("chute-0", "0-3"), ("chute-1", "2-4")] {
      transmit(burst(reader, sheets(heard)))
      wait(1s)
    }

    expect ask("WRITEOFF A004") == "OK written-off 1"
    wait(1s)
    kill()
    start([])
    wait(12s)
    expect all_have_status(sheets("0-1"), "soiled:1") and all_have_status(sheets("2-3"), "soiled:0")
    expect has_status("A004", "written-off") and all_have_status(sheets("5-9"), "in-use:1")
    expect ask("LOSSES") == "OK 1\nin-use:1 sheet overdue=0 written-off=1"
  })
}

test "a read from after a write-off undoes it, even in the same movement" {
  with_hotel(quick_wash, ten_sheets, () => {
    transmit(burst("closet-1", ten_sheets))
    wait(3s)
    expect ask("WRITEOFF A000") == "OK written-off 1"
    wait(3s)
    pass("closet-1", "A000")
    expect history_of("A000")[1..]
      == ["written-off received", "returned received", "moved stocked:1"]
  })
}

test "a sheet that's written off at a busy in lane isn't on the restock list's dock" {
  with_hotel(quick_wash, ten_sheets, () => {
    add_towels_and_a_par()
    pass("out", ten_sheets)
    wait(30s)
    transmit(burst("in", ten_sheets))
    for second in 0..=72 {
      if second == 65 { expect ask("WRITEOFF A000") == "OK written-off 1" }
      keep_busy("in", second)
    }

    pass("closet-1", "")
    expect has_status("A000", "written-off") and all_have_status(sheets("1-9"), "received washes=1")
    expect ask("RESTOCK").lines()[1..] == [
      "sheet move 9 from=dock to=1",
      "sheet short 1 floor=1",
      "sheet total short=1 dock-left=0 due=0",
    ]
  })
}

test "a write-off comes between the reads on each side of it, though the collector is behind" {
  (pause, is_heard_again) = (each(0ms, 9_500ms, 11s, 12_100ms), each(false, true))
  with_hotel(() => {
    sweep_new_closets(20)
    set_disk_fault(:slow(250ms))
    wait(pause)
    transmit(burst("chute-1", ""))
    transmit(burst("closet-1", three_sheets))
    expect ask("WRITEOFF A001") == "OK written-off 1"
    if is_heard_again { transmit(burst("closet-1", "A001")) }
    set_disk_fault(:ok)
    wait(20s)
    expect has_status("A001", if is_heard_again { "stocked:1" } else { "written-off" })
    expect has_status("A002", "stocked:1")
  })
}

// ## Pars

test "a supervisor sets, replaces and removes pars, and they survive a power failure" {
  with_server(() => {
    for par in ["10", "none"] { expect ask("PAR 1 sheet {par}") == "ERR unknown_kind" }
    expect ask("ADD sheet A001") == "OK added 1"
    expect ask("PARS") == "OK 0"
    for par in ["10 sheet 5", "2 sheet 9", "2 sheet 8", "-1 sheet 0", "3 sheet 100000"] {
      expect ask("PAR {par}") == "OK par-set"
    }

    for _ in 0..2 { expect ask("PAR 3 sheet none") == "OK par-removed" }
    for par in ["2 sheet -1", "2 sheet 100001", "1000 robe 1", "2 sheet", "2 sheet x", "2 A 1"] {
      expect ask("PAR {par}") == "ERR bad_arguments"
    }

    power_loss()
    start([])
    expect ask("PARS") == "OK 3\n-1 sheet par=0\n2 sheet par=8\n10 sheet par=5"
    expect ask("PARS sheet") == "ERR bad_arguments"
  })
}

fn floors_and_kinds(report: Str) -> List<Text> {
  ask(report).lines().map(line => line.words().list()[..2].join(" "))
}

test "pars are listed in STOCK's order" {
  with_server(() => {
    floors = [10, -2, 9, -10]
    for floor in floors {
      expect ask("READER c{floor} closet {floor}") == "OK installed"
    }

    for number, kind in ["b", "a_b", "a", "a-b", "10", "9"] {
      expect ask("ADD {kind} {helpers.tag(number)}") == "OK added 1"
      for floor in floors { expect ask("PAR {floor} {kind} 1") == "OK par-set" }
    }

    expect floors_and_kinds("PARS") == floors_and_kinds("STOCK")
  })
}

test "neither a stranger nor a reader can change a par" {
  with_hotel(() => {
    expect send("stranger", "PAR 1 sheet 5") == "ERR login_first"
    expect send("guesser", "LOGIN {token}x\nPAR 1 sheet 5") == "ERR bad_token"
    transmit(signed("PAR 1 sheet 5"))
    expect ask("PARS") == "OK 0"
  })
}

test "when supervisors set pars at once, each floor gets one that was asked for" {
  with_hotel(() => {
    pars = ["1 sheet 5", "1 sheet 6", "2 sheet 7"]
    for par in pars { sign_in(par) }
    replies = simulate(only: [], () => tasks.map(pars, par => send(par, "PAR {par}")))
    expect replies.all(reply => reply == "OK par-set")
    listed = ask("PARS")
    expect [5, 6].any(par => listed == "OK 2\n1 sheet par={par}\n2 sheet par=7")
  })
}

test "whatever fails, a confirmed change to a par is kept" {
  set_time_limit(120s)
  (par, changed) = each(("8", "OK 1\n1 sheet par=8"), ("none", "OK 0"))
  with_hotel(() => {
    expect ask("PAR 1 sheet 5") == "OK par-set"
    sign_in("ann")
    reply = simulate(() => send("ann", "PAR 1 sheet {par}"))
    power_loss()
    start([])
    listed = ask("PARS")
    expect listed == changed or (listed == "OK 1\n1 sheet par=5" and not reply.starts_with("OK"))
  })
}

test "RESTOCK refuses a kind that was never added, and has no lines for one without a par" {
  with_server(() => {
    expect ask("RESTOCK sheet") == "ERR unknown_kind"
    for kinds in ["Sheet", "sheet towel"] { expect ask("RESTOCK {kinds}") == "ERR bad_arguments" }
    expect ask("ADD sheet A001") == "OK added 1"
    expect ask("RESTOCK") == "OK 0" and ask("RESTOCK sheet") == "OK 0"
  })
}

test "the restock list changes no record, and follows the linen once it's read" {
  with_hotel(() => {
    expect ask("PAR 1 sheet 2") == "OK par-set"
    pass("closet-1", "")
    others = ["STOCK", "COUNT", "PARS", "ITEM A001", "HISTORY A001"]
    before = others.map(request => ask(request))
    total = "sheet total short=0 dock-left=1 due=0"
    for request in ["RESTOCK", "RESTOCK", "RESTOCK sheet"] {
      expect ask(request) == "OK 2\nsheet move 2 from=dock to=1\n{total}"
    }

    expect others.map(request => ask(request)) == before
    pass("closet-1", "A001 A002")
    expect ask("RESTOCK") == "OK 1\n{total}"
    move_clock(1h)
    expect ask("RESTOCK") == "OK 2\nsheet check floor=1\n{total}"
  })
}

// ## New tags

fn retag(tags: Str) { expect ask("RETAG {tags}") == "OK retagged" }

test "a retagged item is found by either tag, and shown under its first, even after a crash" {
  with_hotel(quick_wash, () => {
    added_at = ask("HISTORY A001").lines()[1].words().list()[1]
    line = "A001 sheet received washes=0 confirmed={added_at} seen=never new-tag=B001"
    wait(5s)
    for _ in 0..2 { retag("A001 B001") }
    for _ in 0..2 {
      for tag in ["A001", "b001"] { expect ask("ITEM {tag}") == "OK 1\n{line}" }
      expect ask("ITEM A002").ends_with(" seen=never")
      expect history_of("B001") == ["added received", "retagged received"]
      expect history_of("B001 1") == ["retagged received"]
      expect ask("COUNT")
        == "OK 6\nreceived 3\nstocked 0\nin-use 0\nsoiled 0\nat-laundry 0\nwritten-off 0"
      expect ask("LOSSES") == "OK 0"
      kill()
      start([])
    }
  })
}

test "a retag that's refused or repeated changes nothing, and nor does adding a new tag" {
  with_hotel(quick_wash, () => {
    retag("A001 B001")
    reports =
      three_sheets.words().list().flat_map(tag => ["ITEM {tag}", "HISTORY {tag}"]) + ["COUNT"]
    before = reports.map(report => ask(report))
    for (request, reply) in [
      ("RETAG", "ERR bad_arguments"),
      ("RETAG A001", "ERR bad_arguments"),
      ("RETAG A001 B1", "ERR bad_arguments"),
      ("RETAG FFFF ZZZZ", "ERR bad_arguments"),
      ("RETAG A001 B002 B003", "ERR bad_arguments"),
      ("RETAG FFFF A002", "ERR unknown_tag"),
      ("RETAG FFFF FFFF", "ERR unknown_tag"),
      ("RETAG A002 A003", "ERR tag_in_use"),
      ("RETAG A002 B001", "ERR tag_in_use"),
      ("RETAG B001 A001", "OK retagged"),
      ("RETAG A002 A002", "OK retagged"),
      ("ADD sheet B001", "OK added 0"),
      ("ADD towel B001", "ERR other_kind"),
    ] {
      expect ask(request) == reply
    }

    expect reports.map(report => ask(report)) == before
  })
}

fn go_round_the_loop(tags: Str) {
  for reader in ["chute-1", "out"] { pass(reader, tags) }
  wait(28s)  // So the lanes are 40 seconds apart.
  for reader in ["in", "closet-1"] { pass(reader, tags) }
}

test "an item's washes carry on under its new tag" {
  with_hotel(quick_wash, () => {
    pass("closet-1", three_sheets)
    go_round_the_loop(three_sheets)
    retag("A001 B001")
    go_round_the_loop("B001 A002 A003")
    expect ask("ITEM B001").starts_with("OK 1\nA001 sheet stocked:1 washes=2 ")
    expect_stock_on_floor_1("clean=3 unconfirmed=0 in-use=0")
  })
}

test "an item stays on its shelf while any of its tags is heard" {
  with_hotel(quick_wash, () => {
    pass("closet-1", three_sheets)
    retag("A001 B001")
    retag("B001 C001")
    expect ask("ITEM B001").ends_with(" new-tag=C001")
    for tag in ["C001", "A001"] {
      for _ in 0..3 {
        pass("closet-1", "{tag} A002 A003")
        expect_stock_on_floor_1("clean=3 unconfirmed=0 in-use=0")
      }
    }

    for _ in 0..3 { pass("closet-1", "A002 A003") }
    expect_stock_on_floor_1("clean=2 unconfirmed=0 in-use=1")
  })
}

test "a written-off item that's retagged stays written off until it's read" {
  with_hotel(quick_wash, () => {
    expect ask("WRITEOFF A001") == "OK written-off 1"
    retag("A001 B001")
    expect has_status("A001", "written-off")
    expect ask("WRITEOFF B001") == "OK written-off 0"
    pass("closet-1", "B001")
    expect has_status("A001", "stocked:1")
    expect history_of("A001") == [
      "added received",
      "written-off received",
      "retagged received",
      "returned received",
      "moved stocked:1",
    ]
  })
}

test "a stray with three tags is still a lone stray, even if it's retagged as it's heard" {
  with_hotel(() => {
    retag("A001 B001")
    transmit(burst("chute-1", "A001 B001"))
    retag("A001 C001")
    pass("chute-1", "A001 B001 C001")
    expect has_status("A001", "received") and ask("ITEM A001").contains(" seen=chute:1@")
  })
}

test "a read from before a tag was given doesn't count, and nor does a later copy of it" {
  with_hotel(() => {
    early = burst("closet-1", "B001")
    transmit(early)
    retag("A001 B001")
    wait(12s)
    transmit(early)
    wait(12s)
    expect ask("ITEM B001").ends_with(" seen=never new-tag=B001")
  })
}

test "an overdue item stays overdue when it's retagged, and keeps its place in the list" {
  with_hotel(quick_wash + ["--overdue", "60s"], () => {
    wait(70s)
    before = ask("OVERDUE")
    ["OK 3", first, second, third] = before.lines() else panic("all three are overdue")
    expect [first, second, third].map(line => line[..4]) == ["A001", "A002", "A003"]

    retag("A001 B001")
    expect ask("OVERDUE") == "OK 3\n{first} new-tag=B001\n{second}\n{third}"
    expect ask("OVERDUE A001") == "OK 2\n{second}\n{third}"
    expect ask("OVERDUE B001") == "OK 0"
    expect ask("LOSSES") == "OK 1\nreceived sheet overdue=3 written-off=0"
  })
}

test "an item is written off once, however many of its tags are named" {
  with_hotel(() => {
    retag("A001 B001")
    expect ask("WRITEOFF B001 A001") == "OK written-off 1"
    expect ask("LOSSES") == "OK 1\nreceived sheet overdue=0 written-off=1"
    expect history_of("A001") == ["added received", "retagged received", "written-off received"]
  })
}

test "a long history comes 1,000 events at a time, by any of the item's tags" {
  set_time_limit(120s)
  with_hotel(quick_wash, ten_sheets, () => {
    sign_in("ann")
    for number in 0..1000 {
      expect send("ann", "RETAG A000 C{number.zero_pad(3)}") == "OK retagged"
    }

    page = ask("HISTORY A000").lines()
    expect page[0] == "OK 1000" and page[1].starts_with("1 ") and page[1000].starts_with("1009 ")
    rest = ask("HISTORY C500 1009")
    expect rest.starts_with("OK 1\n1010 ") and rest.ends_with(" retagged received")
    expect ask("HISTORY A000 1010") == "OK 0"
  })
}

test "neither a stranger nor a reader can retag" {
  with_hotel(() => {
    expect send("stranger", "RETAG A001 B001") == "ERR login_first"
    expect send("guesser", "LOGIN {token}x\nRETAG A001 B001") == "ERR bad_token"
    transmit(signed("RETAG A001 B001"))
    expect ask("ITEM B001") == "ERR unknown_tag"
  })
}

test "when supervisors want one tag for different items at once, one item gets it" {
  with_hotel(() => {
    requests = ["RETAG A001 B001", "RETAG A002 B001", "ADD towel B001"]
    for request in requests { sign_in(request) }
    replies = simulate(only: [], () => tasks.map(requests, request => send(request, request)))
    expect replies == match ask("ITEM B001").lines()[1][..10] {
      "A001 sheet" => ["OK retagged", "ERR tag_in_use", "ERR other_kind"]
      "A002 sheet" => ["ERR tag_in_use", "OK retagged", "ERR other_kind"]
      "B001 towel" => ["ERR tag_in_use", "ERR tag_in_use", "OK added 1"]
      else => panic("nobody asked for that")
    }
  })
}

test "whatever fails, a retag is all or nothing, and one that's confirmed is kept" {
  set_time_limit(120s)
  with_hotel(() => {
    sign_in("ann")
    reply = simulate(() => send("ann", "RETAG A001 B001"))
    power_loss()
    start([])
    item = ask("ITEM A001")
    is_saved = item.ends_with(" new-tag=B001")
    expect is_saved or not reply.starts_with("OK")
    expect ask("ITEM B001") == if is_saved { item } else { "ERR unknown_tag" }
    expect history_of("A001").has("retagged received") == is_saved

    retag("A001 B001")
    expect history_of("B001") == ["added received", "retagged received"]
  })
}

// ## Older records

// Runs the hotel's server on records that an older build left.
fn with_older(records: older_build.Records, scenario: fn()) {
  scenarios.run(
    main,
    autostart: false,
    settings: addresses[..] + secrets + quick_wash,
    other_programs: _ => {
      older_build.save(records)
      0
    },
    () => {
      _ = scenarios.run_command("", program: "older-build")
      start([])
      scenario()
    },
  )
}

test "older records keep each closet's count of the sweeps that missed a sheet" {
  with_older(:missed_sweeps, () => {
    install_readers()
    for closet in ["closet-1", "closet-2"] { pass(closet, "") }
    expect has_status("A000", "stocked:1") and has_status("A001", "in-use:1")
    pass("closet-2", sheets("0-1"))
    expect has_status("A000", "stocked:1") and has_status("A001", "stocked:2")
  })
}

test "a doubted bundle in older records still holds back a lone tag" {
  with_older(:doubted_bundle, () => {
    install_readers()
    pass("out", "A000")
    expect has_status("A000", "in-use:1")
    pass("out", sheets("0-2"))
    expect all_have_status(sheets("0-2"), "at-laundry")
  })
}

test "a returning cart in older records still holds back a stray" {
  with_older(:returning_cart, () => {
    install_readers()
    pass("out", "A000")
    expect has_status("A000", "soiled:1")
    pass("closet-1", sheets("0-4"))
    expect all_have_status(sheets("0-4"), "stocked:1 washes=1")
  })
}

test "a movement that older records left open can still be added to" {
  with_older(:open_movement, () => {
    pass("closet-1", "A002")
    expect all_have_status(sheets("0-2"), "stocked:1") and has_status("A003", "received")
  })
}

test "a movement that older records left open waits for a full disk to have room" {
  with_older(:open_movement, () => {
    set_disk_fault(:full)
    wait(15s)
    expect ask("ITEM A000").ends_with(" seen=never")
    set_disk_fault(:ok)
    wait(15s)
    expect ask("ITEM A000").contains(" seen=closet:1:closet-1@")
  })
}
