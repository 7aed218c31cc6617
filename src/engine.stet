// Runs the broker as a state machine, which saves each command before its caller gets the answer.
import error
import server/state_machine
import ./broker { Broker }
import ./clock { ServerClock }
import ./commands { Action, Answer, Command, Query, QueryResult }
import ./messages { Handle }
import ./queue_policy { Timeout }
import ./refusal { Refusal }

pub shared port Engine = state_machine.Machine<Broker, Command, Query, Answer, Refusal, QueryResult>

// Loads what was saved in `folder`, and takes commands for as long as `serve` runs. It leaves the
// last snapshot to `serve`, since the state machine's own can fail without telling us.
pub fn run(folder: Path, serve: concurrent fn() fails error.Error) {
  state_machine.run(
    Engine,
    folder,
    Broker.new,
    config: state_machine.Config<Command> { may_grow: commands.may_grow },
    precheck: commands.precheck,
    execute: commands.execute,
    look_up: commands.look_up,
    keys: state_machine.Keys<Query, Answer> { changed_by: no_keys, read_by: key_read_by },
    serve: () => {
      serve()

      // Failing keeps the state machine from writing all the data again. A
      // `last_snapshot_timeout` of 0 would too, but would let another build run a crash's log.
      fail error.unavailable(code: skip_last_snapshot)
    },
  ) catch e {
    if e.code != skip_last_snapshot { fail e }
  }
}

const skip_last_snapshot = "skip_last_snapshot"

// A ping reads a key that no command changes, so it's the one query that doesn't wait for a sync.
fn key_read_by(query: Query) -> Text? {
  if query is :ping { "ping" } else { none }
}

fn no_keys(_answer: Answer) -> List<Text> { [] }

pub fn execute(take action: Action) -> Answer {
  // Nothing waits between these lines, so commands run in the order of their times.
  reading = ServerClock.read()
  command = Command { now: reading.now, date_offset: reading.date_offset, action }
  answer = state_machine.execute(Engine, command)

  ServerClock.note_saved(reading)
  if answer.hidden_until() is some(until) { ServerClock.note_hold(until) }
  answer
}

// Waits until the engine has taken the commands so far, which a snapshot can hold up for seconds.
pub fn wait_until_taken() {
  // They fail too, so they're no longer waiting.
  _ = state_machine.look_up(Engine, :ping) catch _ {}
}

const max_pause_saves = 3

pub fn extend(handle: Handle, timeout: Timeout) -> Answer {
  answer = execute(:extend(handle, timeout))

  // The worker can't be told of the time that it has kept through a pause until that pause is
  // saved, and another may come meanwhile. If they keep coming, it's just told of less.
  for _ in 0..max_pause_saves {
    if not ServerClock.has_unsaved_pause() { break }
    _ = execute(:pass_time) catch _ { break }
  }

  answer
}
