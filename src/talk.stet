// Handles one connection: it reads each request, carries it out, and sends the reply.
import error
import net
import server/config
import server/listener
import ./clock { ServerClock }
import ./commands { Action, Answer }
import ./engine
import ./inbox
import ./messages { Body }
import ./protocol { Reply }
import ./queries
import ./refusal { Refusal }
import ./waiting

// A reply with a body up to this size is sent in one write.
const max_copied_body_size = 4096

// A worker is silent while it works, so this only starts once each `time_left` has ended.
const max_silence = 15m

pub const options: listener.Options = listener.Options {
  idle_timeout: max_silence,
  read_timeout: max_silence,
  request_read_timeout: 60s,
  shutdown_timeout: 4s,
  files_per_connection: 0,
}

pub fn handle_connection(edit connection: listener.Connection) {
  var working_until = Clock.monotonic()
  loop {
    connection.mark_idle()  // A shutdown doesn't wait for a connection that is between requests.
    reply = answer_next_request(edit connection) catch e {
      match e {
        // What follows a bad request may be a message's body, so it mustn't be run.
        BadRequest(_) => return connection.send(protocol.bad_request_reply)
        Refusal(refusal) => protocol.refusal_reply(refusal)
        error.Error(failure) => protocol.failure_reply(failure)
        listener.EndReason(reason) => fail reason
      }
    }

    send_reply(edit connection, reply)
    connection.flush()  // The next request may wait, and this reply shouldn't wait with it.

    now = Clock.monotonic()
    working_until = max(working_until, now + reply.time_left)
    connection.idle_timeout = (working_until - now) + max_silence
  }
}

fn send_reply(edit connection: listener.Connection, reply: Reply) {
  body = reply.body else return connection.send(reply.line)
  if body.size <= max_copied_body_size { return connection.send(concat([reply.line, body, "\n"])) }
  connection.send(reply.line)
  connection.send(body)
  connection.send("\n")
}

type BadRequest {}

fn answer_next_request(edit connection: listener.Connection) -> Reply {
  line = inbox.read_line(edit connection, protocol.max_line_size)
  request = protocol.parse(line) else fail BadRequest {}
  match request {
    :configure(queue, policy) => execute(:configure(queue, policy))
    :remove(queue) => reply_now(waiting.remove_queue(queue))
    :set_backoff(queue, backoff) => execute(:set_backoff(queue, backoff))
    :backoff(queue) => protocol.backoff_reply(queries.backoff(queue))
    :stats(queue) => protocol.stats_reply(queries.stats(queue))
    :delays(queue) => protocol.delays_reply(queries.delays(queue), ServerClock.now())
    :redrive(queue) => execute(:redrive(queue))
    :send(queue, size, delay) => execute(:send(queue, read_body(edit connection, size), delay))
    :receive(queue, patience) => reply_now(waiting.receive(edit connection, queue, patience))
    :delete(handle) => execute(:delete(handle))
    :extend(handle, timeout) => reply_now(engine.extend(handle, timeout))
    :release(handle, delay) => execute(:release(handle, delay))
  }
}

fn read_body(edit connection: listener.Connection, size: protocol.BodySize) -> Body {
  body = connection.read_exact(size)
  if not connection.read_line(protocol.max_line_size).is_empty() { fail BadRequest {} }

  // The queues leave room to read the largest body, or its sender would stall and not be told why.
  if not config.has_memory_for_growth(3 * protocol.max_body_size) { fail Refusal.full }
  Frozen.of(body)
}

fn execute(take action: Action) -> Reply { reply_now(engine.execute(action)) }

// The clock is read once the answer has been saved, since that uses up some of a timeout.
fn reply_now(answer: Answer) -> Reply { protocol.answer_reply(answer, ServerClock.saved_now()) }

// The listener calls this whenever a connection ends, unless handle_connection returned normally.
pub fn send_goodbye(socket: net.Conn, reason: listener.EndReason) {
  match reason {
    :full => _ = Net.write(socket, protocol.unavailable_reply)
    :too_long => _ = Net.write(socket, protocol.bad_request_reply)
    :draining | :idle | :stopped(_) | :closed | :aborted => {}
  }
}
