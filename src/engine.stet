// Runs the broker as a state machine, which saves each command before its caller gets the answer.
import error
import server/state_machine
import ./broker { Broker, Stats }
import ./commands { Answer, Command, Query, QueryResult }
import ./queue_policy { QueueName }
import ./refusal { Refusal }

pub shared port Engine = state_machine.Machine<Broker, Command, Query, Answer, Refusal, QueryResult>

// Loads what was saved in `folder`, and takes commands for as long as `serve` runs.
pub fn run(folder: Path, serve: concurrent fn() fails error.Error) {
  state_machine.run(
    Engine,
    folder,
    Broker.new,
    execute: commands.execute,
    look_up: commands.look_up,
    serve: serve,
  )
}

pub fn execute(take command: Command) -> Answer { state_machine.execute(Engine, command) }

pub fn stats(queue: QueueName) -> Stats {
  :stats(found) = state_machine.look_up(Engine, :stats(queue))
  found else fail Refusal.no_queue
}
