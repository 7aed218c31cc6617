// Knows which connections are waiting for a request, so that the server can tell when it has read
// all that had come. A timer can't tell that, since it may overtake thousands that have input.
import net
import tasks
import server/listener

pub shared port Waits = Inbox { begin, end, all, is_current }

// Each wait has a number, so that it isn't taken for its connection's next one.
pub type Inbox { waits: Map<net.ConnId, Int> = Map(), count: Int = 0 }

pub fn new() -> Inbox { Inbox {} }

pub fn Inbox.begin(edit self, socket: net.ConnId) {
  @count += 1
  @waits[socket] = @count
}

pub fn Inbox.end(edit self, socket: net.ConnId) { @waits.swap_remove(socket) }

pub fn Inbox.all(self) -> List<(net.ConnId, Int)> { @waits.map((socket, wait) => (socket, wait)) }

pub fn Inbox.is_current(self, socket: net.ConnId, wait: Int) -> Bool { @waits.get(socket) == wait }

unique type Wait { socket: net.ConnId } cleanup Waits.end(socket)

// Reads a request's first line. The request then counts as read, so a delete, an extension or a
// release has to go to the engine without waiting for anything else.
pub fn read_line(edit connection: listener.Connection, max_size: Int) -> List<u8> {
  wait = Wait { socket: connection.socket }
  Waits.begin(wait.socket)
  connection.read_line(max_size) catch :idle {
    // After a long pause, the limit on silence can be noticed before a request that came within it.
    has_request = connection.buffered_size() == 0 and Net.peek(wait.socket) is :has_input
    if not has_request { fail listener.EndReason.idle }
    connection.read_line(max_size)
  }
}

// Returns false if it's canceled first.
pub fn wait_until_read() -> Bool {
  for (socket, wait) in Waits.all() {
    while Waits.is_current(socket, wait) and Net.peek(socket) is :has_input {
      if tasks.sleep(1ms) is not :woke { return false }
    }

    if not tasks.yield_now() { return false }
  }

  true
}
