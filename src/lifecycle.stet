// What the server does before it listens, and after it has stopped listening.
import error
import runtime
import serving
import server/state_machine
import ./clock
import ./engine { Engine }
import ./queries

// Loads the data in `folder`, runs `serve` if there's room to, and then saves the data.
pub fn run(folder: Path, serve: concurrent fn() fails error.Error) {
  engine.run(folder, () => {
    check_room()
    serve()
    save()
  })
}

// The memory that it takes to listen and serve a few workers, and to write a snapshot meanwhile.
// Each is about twice what was measured.
const worker_room = 1 << 20
const snapshot_room = 4 << 20

// The data loads whatever the memory limit is, but near it the runtime stops every connection.
fn check_room() {
  limit = runtime.read(:memory_limit) else return
  used = runtime.read(:memory_long_lived) else return
  room = serving.Split.last.of(limit) - used
  if room < worker_room {
    fail error.other(
      "the data takes {used >> 20} MiB, too much for a limit of {limit >> 20}, so raise STET_MEMORY"
    )
  }

  // A start after a crash writes a snapshot, and here that has to be over before anyone connects.
  if room < snapshot_room { _ = state_machine.snapshot_now(Engine) }
}

// It starts no earlier than the last saved command, in case the date was set back since then.
pub fn start_clock() -> clock.Timekeeper {
  last_command = queries.outlook()
  start = max(Clock.now() - last_command.date_offset, last_command.now)
  clock.new(start, last_command.first_hold)
}

// Another build can't start without this snapshot, so it takes as long as it needs.
fn save() {
  if not state_machine.snapshot_now(Engine) {
    fail error.other(
      "the shutdown couldn't save the data. Run this same build again before upgrading"
    )
  }
}
