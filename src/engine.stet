// Runs the broker as a state machine, which saves each command before its caller gets the answer.
import error
import runtime
import serving
import server/state_machine
import ./broker { Broker, Delays, Outlook, Stats }
import ./clock { ServerClock }
import ./commands { Action, Answer, Command, Query, QueryResult }
import ./messages { Handle }
import ./queue_policy { Backoff, QueueName, Timeout }
import ./refusal { Refusal }

pub shared port Engine = state_machine.Machine<Broker, Command, Query, Answer, Refusal, QueryResult>

// Loads what was saved in `folder`, and takes commands for as long as `serve` runs. It fails
// unless it then saves a snapshot, since another build can't start without one.
pub fn run(folder: Path, serve: concurrent fn() fails error.Error) {
  state_machine.run(
    Engine,
    folder,
    Broker.new,
    config: state_machine.Config<Command> { may_grow: commands.may_grow },
    precheck: commands.precheck,
    execute: commands.execute,
    look_up: commands.look_up,
    keys: state_machine.Keys<Query, Answer> { changed_by: no_keys, read_by: key_read_by },
    serve: () => {
      check_room()
      serve()
      save_and_stop()
    },
  ) catch e {
    if e.code != saved_code { fail e }
  }
}

// A ping reads a key that no command changes, so it's the one query that doesn't wait for a sync.
fn key_read_by(query: Query) -> Text? {
  if query is :ping { "ping" } else { none }
}

fn no_keys(_answer: Answer) -> List<Text> { [] }

// The memory that it takes to listen and serve a few workers, and to write a snapshot meanwhile.
// Each is about twice what was measured.
const worker_room = 1 << 20
const snapshot_room = 4 << 20

// The data loads whatever the memory limit is, but near it the runtime stops every connection.
fn check_room() {
  limit = runtime.read(:memory_limit) else return
  used = runtime.read(:memory_long_lived) else return
  room = serving.Split.last.of(limit) - used
  if room < worker_room {
    fail error.other(
      "the data takes {used >> 20} MiB, too much for a limit of {limit >> 20}, so raise STET_MEMORY"
    )
  }

  // A start after a crash writes a snapshot, and here that has to be over before anyone connects.
  if room < snapshot_room { _ = state_machine.snapshot_now(Engine) }
}

const saved_code = "saved"

// The state machine's own last snapshot can fail without telling us, so this takes one. Even then
// it ends by failing, or the state machine would write all the data a second time.
fn save_and_stop() {
  if state_machine.snapshot_now(Engine) { fail error.unavailable(code: saved_code) }
  fail error.other(
    "the shutdown couldn't save the data. Run this same build again before upgrading"
  )
}

pub fn execute(take action: Action) -> Answer {
  // Nothing waits between these lines, so commands run in the order of their times.
  reading = ServerClock.read()
  command = Command { now: reading.now, date_offset: reading.date_offset, action }
  answer = state_machine.execute(Engine, command)

  ServerClock.note_saved(reading)
  if answer.hidden_until() is some(until) { ServerClock.note_hold(until) }
  answer
}

// Waits until the engine has taken the commands so far, which a snapshot can hold up for seconds.
pub fn wait_until_taken() {
  // They fail too, so they're no longer waiting.
  _ = state_machine.look_up(Engine, :ping) catch _ {}
}

const max_pause_saves = 3

pub fn extend(handle: Handle, timeout: Timeout) -> Answer {
  answer = execute(:extend(handle, timeout))

  // The worker can't be told of the time that it has kept through a pause until that pause is
  // saved, and another may come meanwhile. If they keep coming, it's just told of less.
  for _ in 0..max_pause_saves {
    if not ServerClock.has_unsaved_pause() { break }
    _ = execute(:pass_time) catch _ { break }
  }

  answer
}

pub fn stats(queue: QueueName) -> Stats {
  :stats(found, _) = count(:stats(queue, ServerClock.now())) else panic("it answers what's asked")
  found else fail Refusal.no_queue
}

pub fn delays(queue: QueueName) -> Delays {
  :delays(found, _) = count(:delays(queue, ServerClock.now())) else panic("it answers what's asked")
  found else fail Refusal.no_queue
}

// The watcher may not have ended the timeouts that have passed, so this does if it has to.
fn count(query: Query) -> QueryResult {
  counts = state_machine.look_up(Engine, query)
  if counts is not :stats(_, true) | :delays(_, true) { return counts }
  _ = execute(:pass_time) catch error.Error(failure) {
    if failure.status == 507 { return counts }  // They're the best that a full disk allows.
    fail error.unavailable("the counts can't be brought up to date")
  }

  state_machine.look_up(Engine, query)
}

pub fn backoff(queue: QueueName) -> Backoff {
  :backoff(found) =
    state_machine.look_up(Engine, :backoff(queue)) else panic("it answers what's asked")
  found else fail Refusal.no_queue
}

pub fn outlook() -> Outlook {
  :outlook(found) = state_machine.look_up(Engine, :outlook) else panic("it answers what's asked")
  found
}

// It starts no earlier than the last saved command, in case the date was set back since then.
pub fn start_clock() -> clock.Timekeeper {
  last_command = outlook()
  start = max(Clock.now() - last_command.date_offset, last_command.now)
  clock.new(start, last_command.first_hold)
}
