// The background task that wakes receivers when their queue has a message, and ends timeouts when
// no client's command does. It looks after every command, so a message isn't overlooked even if the
// client that brought it is cut off.
import tasks
import server/state_machine
import ./engine { ServerClock }
import ./waiting { Lines }

const retry_delay = 1s

pub fn run() {
  while not tasks.is_canceled() {
    state_machine.on_change().watch(changes => {
      pause = step() catch _ {
        // The disk is failing or the server is stopping, and the state machine logs either.
        _ = tasks.sleep(retry_delay)
        return
      }

      _ = changes.wait(pause)
    })
  }
}

// Does what's due, and returns how long there will be nothing to do unless a command comes.
fn step() -> Duration {
  outlook = engine.outlook()
  for queue in outlook.stocked_queues { Lines.nudge(queue) }

  next_timeout = outlook.next_timeout else return forever
  time_left = next_timeout - ServerClock.now()
  if time_left > 0s { return time_left }
  _ = engine.execute(:pass_time)
  0s
}
