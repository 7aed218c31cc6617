// Asks the engine about the queues.
import error
import server/state_machine
import ./broker { Delays, Outlook, Stats }
import ./clock { ServerClock }
import ./commands { Query, QueryResult }
import ./engine { Engine }
import ./queue_policy { Backoff, QueueName }
import ./refusal { Refusal, is_out_of_room }

pub fn stats(queue: QueueName) -> Stats {
  count(:stats(queue, ServerClock.now())).stats else fail Refusal.no_queue
}

pub fn delays(queue: QueueName) -> Delays {
  count(:delays(queue, ServerClock.now())).delays else fail Refusal.no_queue
}

// The watcher may not have ended the timeouts and delays that have passed, so this does if it has
// to.
fn count(query: Query) -> QueryResult {
  counts = state_machine.look_up(Engine, query)
  if not counts.is_behind { return counts }
  _ = engine.execute(:pass_time) catch error.Error(failure) {
    if is_out_of_room(failure) { return counts }  // They're the best that a full disk allows.
    fail error.unavailable("the counts can't be brought up to date")
  }

  state_machine.look_up(Engine, query)
}

pub fn backoff(queue: QueueName) -> Backoff {
  state_machine.look_up(Engine, :backoff(queue)).backoff else fail Refusal.no_queue
}

pub fn outlook() -> Outlook {
  state_machine.look_up(Engine, :outlook).outlook else panic("there's always an outlook")
}
