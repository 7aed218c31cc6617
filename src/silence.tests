// How long a connection may be silent before the server closes it.
import server/scenarios { wait, write_bytes }
import ./client { ask, receive, send, with_server }

with scenarios

fn is_closed(connection: Str) -> Bool { write_bytes(connection, "", 1ms).is_closed() }

test "a worker may be silent through a long job, though another client may not" {
  with_server(() => {
    expect ask("operator", "QUEUE lengthy 3600000") == "OK"
    expect send("lengthy", "t") == "OK 1"
    held = receive("ann", "lengthy")
    expect ask("bob", "STATS lengthy") == "OK 0 1 3600000"

    wait(50m)
    expect is_closed("bob")
    expect ask("ann", "DELETE {held.handle}") == "OK"
  })
}
