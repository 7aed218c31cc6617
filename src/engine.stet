// Runs the broker as a state machine, which saves each command before its caller gets the answer.
import error
import server/state_machine
import ./broker { Broker, Delays, Outlook, Stats }
import ./commands { Action, Answer, Command, Query, QueryResult }
import ./queue_policy { Backoff, QueueName }
import ./refusal { Refusal }

pub shared port Engine = state_machine.Machine<Broker, Command, Query, Answer, Refusal, QueryResult>

// Loads what was saved in `folder`, and takes commands for as long as `serve` runs.
pub fn run(folder: Path, serve: concurrent fn() fails error.Error) {
  state_machine.run(
    Engine,
    folder,
    Broker.new,
    config: state_machine.Config<Command> { may_grow: commands.may_grow },
    precheck: commands.precheck,
    execute: commands.execute,
    look_up: commands.look_up,
    serve: serve,
  )
}

pub fn execute(take action: Action) -> Answer {
  command = Command { now: ServerClock.now(), date_offset: ServerClock.date_offset(), action }
  state_machine.execute(Engine, command)
}

pub fn stats(queue: QueueName) -> Stats {
  :stats(found) = state_machine.look_up(Engine, :stats(queue)) else panic("it answers what's asked")
  found else fail Refusal.no_queue
}

pub fn delays(queue: QueueName) -> Delays {
  :delays(found) =
    state_machine.look_up(Engine, :delays(queue)) else panic("it answers what's asked")
  found else fail Refusal.no_queue
}

pub fn backoff(queue: QueueName) -> Backoff {
  :backoff(found) =
    state_machine.look_up(Engine, :backoff(queue)) else panic("it answers what's asked")
  found else fail Refusal.no_queue
}

pub fn outlook() -> Outlook {
  :outlook(found) = state_machine.look_up(Engine, :outlook) else panic("it answers what's asked")
  found
}

// ## The server's time

// The machine's date can jump, so timeouts go by a time of the server's own, which counts on by the
// steady clock. Each command saves how far the date is from it, and only a start uses the date, to
// measure the time since the last command.
pub shared port ServerClock = SteadyDate { now, date_offset }

pub type SteadyDate { start: Moment, started_at: MonotonicTime }

// It starts no earlier than the last saved command, in case the date was set back since then.
pub fn start_clock() -> SteadyDate {
  last_command = outlook()
  start = max(Clock.now() - last_command.date_offset, last_command.now)
  SteadyDate { start, started_at: Clock.monotonic() }
}

pub fn SteadyDate.now(self) -> Moment { @start + (Clock.monotonic() - @started_at) }

// How far the machine's date is ahead of the server's time. It's in whole milliseconds, so that
// it stays 0 until the date jumps.
pub fn SteadyDate.date_offset(self) -> Duration {
  now = @now()  // This is read first, so that a delay between the two can only lengthen a timeout.
  1ms * ((Clock.now() - now) / 1ms)
}
