// The background task that wakes receivers when their queue has a message, and ends timeouts and
// delays when no client's command does. It looks after every command, so a message isn't overlooked
// even if the client that brought it is cut off. While any message is hidden, it also saves any
// pause or jump of the date, which the next start would otherwise take for time that the server was
// down.
import tasks
import server/state_machine
import ./clock { ServerClock }
import ./engine
import ./queries
import ./waiting { Lines }

const retry_delay = 1s
const date_check_interval = 1s

// Saving a jump takes a sync, so a date that only drifts is left until it has moved this far.
const min_date_jump = 10ms

pub fn run() {
  while not tasks.is_canceled() {
    state_machine.on_change().watch(changes => {
      pause = step() catch _ {
        // The disk is failing or the server is stopping, and the state machine logs either.
        _ = tasks.sleep(retry_delay)
        return
      }

      _ = changes.wait(pause)
    })
  }
}

// Does what's due, and returns how long there will be nothing to do unless a command comes.
fn step() -> Duration {
  outlook = queries.outlook()
  ServerClock.note_first_hold(outlook.first_hold)
  for queue in outlook.stocked_queues { Lines.nudge(queue) }

  next_due = outlook.next_due else return forever
  reading = ServerClock.read()
  time_to_due = next_due - reading.now
  has_date_jumped = (reading.date_offset - outlook.date_offset).abs() >= min_date_jump
  if time_to_due > 0s and not has_date_jumped { return min(time_to_due, date_check_interval) }
  _ = engine.execute(:pass_time)
  0s
}
