// The background task that keeps the clock's limit ahead of the time, for as long as the server
// keeps up with its requests. A slow sync doesn't hold it up.
import tasks
import ./clock { ServerClock }
import ./engine
import ./inbox

// The limit is moved when it's this near, so a shorter pause doesn't stop the time.
const notice = 100ms

pub fn run() {
  while not tasks.is_canceled() {
    time_to_raise = ServerClock.time_to_limit() - notice
    if time_to_raise > 0s {
      _ = clock.limit_lowered.wait(time_to_raise)
      continue
    }

    began = ServerClock.now()
    if not inbox.wait_until_read() { return }
    engine.wait_until_taken()  // Or an extension could run out before it had begun.
    ServerClock.raise_limit(read_up_to: began)
  }
}
