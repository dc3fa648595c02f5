// Handles one supervisor's connection. A command gets its reply only once it's on disk.
import error
import net
import server/auth_throttle
import server/config
import server/listener
import server/rules
import server/store
import ./collector
import ./protocol { Command }
import ./rejection { Rejection }
import ./reports { Patience }
import ./state { database, State }

const max_login_size = 512
const max_line_size = 32 << 10  // There's room to add 1,000 tags of the usual length.

pub const options: listener.Options = listener.Options {
  idle_timeout: 15m,
  request_read_timeout: 30s,
  shutdown_timeout: 4s,
  files_per_connection: 0,
  memory_per_connection: 512 << 10,
}

pub fn handle_connection(
  edit connection: listener.Connection,
  tokens: config.Tokens,
  patience: Patience,
) {
  claim before serve_supervisor(_, _) { auth_throttle.verify_token_text returned :valid(_) }

  ["LOGIN", token] = connection.read_line(max_login_size).utf8_lossy().words().list()
    else return connection.send("ERR login_first\n")

  match auth_throttle.verify_token_text(connection.socket, token, tokens) {
    :invalid => connection.send("ERR bad_token\n")
    :try_later => connection.send("ERR busy\n")
    :valid(name) => {
      connection.send("OK hello {name}\n")
      serve_supervisor(edit connection, patience)
    }
  }
}

fn serve_supervisor(edit connection: listener.Connection, patience: Patience) {
  loop {
    connection.mark_idle()  // A shutdown doesn't wait for a connection that is between requests.
    line = connection.read_line(max_line_size)
    reply = respond(line, patience) catch e {
      match e {
        Rejection(reason) => "ERR {reason.name}"
        error.Error(failure) => {
          Log.line("the store failed: {failure}")
          return connection.send("ERR down\n")
        }
      }
    }

    connection.send("{reply}\n")
  }
}

pub fn send_goodbye(socket: net.Conn, reason: listener.EndReason) {
  match reason {
    :full => _ = Net.write(socket, "ERR busy\n")
    :too_long => _ = Net.write(socket, "ERR too_long\n")
    :draining | :idle | :stopped(_) | :closed | :aborted => {}
  }
}

fn respond(line: [u8], patience: Patience) -> Text {
  match protocol.parse(line) {
    :command(command) => {
      // A read that was saved after a write-off would pass for a later one.
      if command is :write_off(_) { collector.catch_up() }
      database.change(rules.no_caller(), (state, tx) => carry_out(edit state, command, tx.now))
    }
    :query(query) => {
      now = Clock.now()
      listing(store.read_state(database.state(), state => reports.run(state, query, now, patience)))
    }
  }
}

fn carry_out(edit state: State, command: Command, now: Moment) -> Text {
  match command {
    :add(kind, tags) => "OK added {state.add_items(kind, tags, now)}"
    :write_off(tags) => "OK written-off {state.write_off(tags, now)}"
    :retag(tag, new_tag) => {
      state.retag(tag, new_tag, now)
      "OK retagged"
    }
    :install(reader, place) => {
      state.readers.install(reader, place)
      "OK installed"
    }
    :retire(reader) => {
      state.readers.retire(reader)
      "OK retired"
    }
    :set_par(floor, kind, par) => {
      state.set_par(floor, kind, par)
      if par is none { "OK par-removed" } else { "OK par-set" }
    }
  }
}

fn listing(lines: [Text]) -> Text {
  var reply = "OK {lines.size}"
  for line in lines { reply.add("\n{line}") }
  reply
}
