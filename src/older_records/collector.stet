// Only for records from before there was a backlog. The store can't upgrade their open movements as
// it opens, since that takes several tables. Nor can main, since the server should give reports
// even while nothing can be saved. So the collector does it, before it settles or saves anything.
part of collector

// The readers whose movements still have to be upgraded. In today's records there are none.
type OlderMovements { readers: List<Name> }

fn OlderMovements.find() -> OlderMovements {
  OlderMovements { readers: database.state().readers.with_older_movements() }
}

// Each has its own change, so that it fits. If one can't be saved, the next call carries on there.
fn OlderMovements.upgrade(edit self, socket: net.Socket, edit datagrams: List<List<u8>>) {
  while not @readers.is_empty() {
    database.change(rules.no_caller(), (state, _) => state.upgrade_movement(@readers[0]))
    _ = @readers.remove(0)
    receive_waiting(socket, edit datagrams)
  }
}
