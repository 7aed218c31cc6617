// Runs the broker as a state machine, which saves each command before its caller gets the answer.
import error
import server/state_machine
import ./broker { Broker, Outlook, Stats }
import ./commands { Action, Answer, Command, Query, QueryResult }
import ./queue_policy { QueueName }
import ./refusal { Refusal }

pub shared port Engine = state_machine.Machine<Broker, Command, Query, Answer, Refusal, QueryResult>

// Loads what was saved in `folder`, and takes commands for as long as `serve` runs.
pub fn run(folder: Path, serve: concurrent fn() fails error.Error) {
  state_machine.run(
    Engine,
    folder,
    Broker.new,
    config: state_machine.Config<Command> { may_grow: commands.may_grow },
    precheck: commands.precheck,
    execute: commands.execute,
    look_up: commands.look_up,
    serve: serve,
  )
}

pub fn execute(take action: Action) -> Answer {
  state_machine.execute(Engine, Command { now: ServerClock.now(), action })
}

pub fn stats(queue: QueueName) -> Stats {
  :stats(found) = state_machine.look_up(Engine, :stats(queue)) else panic("it answers what's asked")
  found else fail Refusal.no_queue
}

pub fn outlook() -> Outlook {
  :outlook(found) = state_machine.look_up(Engine, :outlook) else panic("it answers what's asked")
  found
}

// ## The server's time

// Timeouts are saved as dates, so that they outlast a restart. But the machine's date can jump, so
// the server reads it only as it starts, and counts on from there by the steady clock.
pub shared port ServerClock = SteadyDate { now }

pub type SteadyDate { start: Moment, started_at: MonotonicTime }

// It starts no earlier than the last saved command, in case the date was set back since then.
pub fn start_clock() -> SteadyDate {
  last_command = outlook().now
  SteadyDate { start: max(Clock.now(), last_command), started_at: Clock.monotonic() }
}

pub fn SteadyDate.now(self) -> Moment { @start + (Clock.monotonic() - @started_at) }
