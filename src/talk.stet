// Handles one connection: it reads each request, carries it out, and sends the reply.
import error
import net
import server/listener
import ./engine
import ./protocol { Request }
import ./refusal { Refusal }

pub const options: listener.Options = listener.Options {
  idle_timeout: 15m,  // A worker is silent while it works on a message.
  request_read_timeout: 60s,
  shutdown_timeout: 4s,
  files_per_connection: 0,
}

pub fn handle_connection(edit connection: listener.Connection) {
  loop {
    connection.mark_idle()  // A shutdown doesn't wait for a connection that is between requests.
    line = connection.read_line(protocol.max_line_size)

    // A bad line closes the connection, since what follows it may not be meant as requests.
    request = protocol.parse(line) else return connection.send("ERR bad_request\n")
    reply = respond(request) catch e {
      match e {
        Refusal(refusal) => protocol.refusal_reply(refusal)
        error.Error(failure) => protocol.failure_reply(failure)
      }
    }

    connection.send(reply)
    connection.flush()  // The next request may wait, and this reply shouldn't wait with it.
  }
}

fn respond(request: Request) -> List<u8> {
  match request {
    :configure(queue, policy) => protocol.answer_reply(engine.execute(:configure(queue, policy)))
    :stats(queue) => protocol.stats_reply(engine.stats(queue))
  }
}

// The listener calls this whenever a connection ends, unless handle_connection returned normally.
pub fn send_goodbye(socket: net.Conn, reason: listener.EndReason) {
  match reason {
    :full => _ = Net.write(socket, "ERR unavailable\n")
    :too_long => _ = Net.write(socket, "ERR bad_request\n")
    :draining | :idle | :stopped(_) | :closed | :aborted => {}
  }
}
