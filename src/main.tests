// These tests run the real main on a simulated network, disk and clock.
import tasks
import server/scenarios { checkpoint, power_loss, send_sigterm, start, write_bytes }

with scenarios

const token = "0123456789abcdef0123"

fn with_server(scenario: fn()) {
  scenarios.run(main, settings: ["--listen", "127.0.0.1:8090", "SUPERVISORS=ann:{token}"], scenario)
}

// Sends a line on the named connection, which stays open, and returns the reply.
fn send(connection: Str, line: Str) -> Text {
  write_bytes(connection, "{line}\n", 10s).bytes().utf8_lossy().trim_end()
}

fn sign_in(connection: Str) { expect send(connection, "LOGIN {token}") == "OK hello ann" }

// Sends one request on a connection of its own.
fn ask(request: Str) -> Text {
  sign_in("supervisor")
  reply = send("supervisor", request)
  scenarios.close("supervisor")
  reply
}

test "added items survive a power failure, and adding them again changes nothing" {
  with_server(() => {
    expect ask("ADD sheet A001 a002 A002") == "OK added 2"
    power_loss()
    start([])
    expect ask("ADD sheet A002 A003") == "OK added 1"
    expect ask("ITEM a002").starts_with("OK 1\nA002 sheet")
    expect ask("HISTORY A002").ends_with("Z added received")
    expect ask("HISTORY A002 2") == "OK 0"
    expect ask("HISTORY A009") == "ERR unknown_tag"
  })
}

test "a tag can't be given to a second kind, and the rest of that request is dropped" {
  with_server(() => {
    expect ask("ADD sheet A001") == "OK added 1"
    expect ask("ADD towel B001 A001") == "ERR other_kind"
    expect ask("ITEM B001") == "ERR unknown_tag"
  })
}

test "when supervisors add the same tag at once, one of them gets it" {
  with_server(() => {
    for name in ["sheet", "towel"] { sign_in(name) }
    replies = simulate(only: [], () => {
      tasks.map(["sheet", "towel"], kind => send(kind, "ADD {kind} A001"))
    })

    expect replies.sorted() == ["ERR other_kind", "OK added 1"]
  })
}

test "a client that doesn't sign in is turned away, and its later lines aren't run" {
  (first_line, error) = each(
    ("HELLO", "login_first"),
    ("ADD sheet A001", "login_first"),
    ("LOGIN", "login_first"),
    ("LOGIN {token}x", "bad_token"),
  )
  with_server(() => {
    reply = write_bytes("stranger", "{first_line}\nADD sheet A001\n", 1s)
    expect reply.bytes() == "ERR {error}\n" and reply.is_closed()
    expect ask("ITEM A001") == "ERR unknown_tag"
  })
}

test "a shutdown doesn't wait for an idle supervisor" {
  with_server(() => {
    sign_in("idle")
    expect send("idle", "TYPO") == "ERR unknown_command"
    expect send("idle", "ITEM A001") == "ERR unknown_tag"
    since = checkpoint()
    send_sigterm()
    expect since.exit_codes() == [0] and checkpoint().at - since.at < 1000
  })
}

test "a supervisor installs and retires readers" {
  with_server(() => {
    expect ask("READER east closet 3") == "OK installed"
    expect ask("READER out dock-out") == "OK installed"
    expect ask("RETIRE out") == "OK retired"
    expect ask("RETIRE out") == "ERR unknown_reader"
    expect ask("READERS") == "OK 1\neast closet:3:east heard=never"
  })
}
