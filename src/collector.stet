// Receives the readers' datagrams, saves them, and settles each movement once it's over. It never
// replies, so a forged sender can't use it to flood anyone.
part older_records/collector

import net
import tasks
import server/rules
import ./datagram { Key }
import ./names { Name }
import ./readers { Burst }
import ./state { database, State }

const tick = 1s            // the longest that a finished movement waits
const max_batch = 128      // Datagrams that arrive together are saved by one write to the disk.
const max_waiting = 2_048  // Any more are left to the socket, which may drop them.
const log_interval = 1m

// Counts what went wrong, so that a flood makes only a few lines of log.
type Problems { counts: Map<Text, Int> = Map(), logged_at: MonotonicTime? = none }

fn Problems.note(edit self, problem: Str) { @counts.increment(problem) }

fn Problems.log_if_due(edit self, now: MonotonicTime) {
  if @counts.is_empty() or (@logged_at is some(last) and now - last < log_interval) { return }
  for problem, count in @counts { Log.line("{count} x {problem}") }
  @counts = Map()
  @logged_at = now
}

// In each round, the collector saves the datagrams that arrived before it began.
type RoundCount { begun: Int = 0, is_idle: Bool = false }

pub shared port Rounds = RoundCount { begin, rest, next, has_finished }
default Rounds = RoundCount {}

const rounds_changed = tasks.Notify.new()

fn RoundCount.begin(edit self) {
  @begun += 1
  @is_idle = false
  rounds_changed.wake_all()
}

fn RoundCount.rest(edit self) {
  @is_idle = true
  rounds_changed.wake_all()
}

fn RoundCount.next(self) -> Int { @begun + 1 }

fn RoundCount.has_finished(self, round: Int) -> Bool { @is_idle or @begun > round }

// Waits until every burst that has reached the server has been saved or dropped.
pub fn catch_up() {
  round = Rounds.next()
  _ = rounds_changed.wait_until(forever, () => Rounds.has_finished(round))
}

// Runs until it's canceled or the socket fails.
pub fn run(socket: net.Socket, key: Key, min_wash: Duration) {
  // **Only our readers.** Each burst that reaches the records was parsed under our key.
  claim before State.hear(_, burst, _) {
    any datagram.parse(_, used) returned parsed { used == key and parsed == burst }
  }

  // Settling comes first, or new bursts could join an old movement, and give it their time.
  claim before save(_, _) { last settle_finished returned _ }

  var problems = Problems {}, older = OlderMovements.find()
  loop {
    var datagrams = receive_batch(socket) else return
    Rounds.begin()
    {
      settle_finished(socket, edit datagrams, edit older, min_wash)
      for batch in datagrams.chunks(max_batch) {
        save(parse_all(batch, key, edit problems), edit problems)
      }
    } catch e {
      problems.note("can't record reads: {e}")
    }

    problems.log_if_due(Clock.monotonic())
  }
}

// Waits up to a tick for a datagram, and returns all that have arrived, or none if it's time to
// stop.
fn receive_batch(socket: net.Socket) -> List<List<u8>>? {
  var batch = List<List<u8>>()
  if not tasks.is_canceled() { receive_waiting(socket, edit batch) }
  if not batch.is_empty() { return batch }

  Rounds.rest()
  var first = List<u8>()
  match tasks.limit_waits(tick, () => Udp.receive(socket, edit first, datagram.max_size)) {
    :ok(_, _) => {}
    :timed_out | :refused => return if tasks.is_canceled() { none } else { some([]) }
    :closed | :canceled | :malformed => return none
  }

  batch.push(first)
  receive_waiting(socket, edit batch)
  batch
}

fn receive_waiting(socket: net.Socket, edit datagrams: List<List<u8>>) {
  while datagrams.size < max_waiting {
    var next = List<u8>()
    if Udp.receive_now(socket, edit next, datagram.max_size) is not :ok(_, _) { break }
    datagrams.push(next)
  }
}

fn parse_all(datagrams: [List<u8>], key: Key, edit problems: Problems) -> List<Burst> {
  var bursts = List<Burst>()
  for bytes in datagrams {
    burst = datagram.parse(bytes, key) catch reason {
      problems.note("dropped a datagram: {reason.name}")
      continue
    }

    bursts.push(burst)
  }

  bursts
}

// This may take a while, so it adds what arrives meanwhile to `datagrams`. Those may continue a
// movement, so it only settles the ones that were over when it began.
fn settle_finished(
  socket: net.Socket,
  edit datagrams: List<List<u8>>,
  edit older: OlderMovements,
  min_wash: Duration,
) {
  began = Clock.now()
  older.upgrade(socket, edit datagrams)
  while database.state().readers.has_work(began) {
    has_settled =
      database.change(rules.no_caller(), (state, _) => state.settle_next(began, min_wash))
    receive_waiting(socket, edit datagrams)
    if not has_settled { return }
  }
}

fn save(bursts: [Burst], edit problems: Problems) {
  if bursts.is_empty() { return }
  refusals = database.change(rules.no_caller(), (state, tx) => {
    bursts.map(burst => state.hear(burst, tx.now))
  })

  for index, refusal in refusals {
    if refusal is some(reason) {
      problems.note("dropped a burst from {bursts[index].reader}: {reason.name}")
    }
  }
}
