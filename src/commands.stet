// The commands that are logged, the queries that aren't, and what each does to the broker.
import bytes { Bytes }
import ./broker { Broker, Stats }
import ./queue_policy { Policy, QueueName }

pub type Command = configure(queue: QueueName, policy: Policy)

pub Command is Bytes

pub type Answer = done

pub type Query = stats(queue: QueueName)
pub type QueryResult = stats(Stats?)

pub fn execute(edit state: Broker, command: Command) -> Answer {
  match command {
    :configure(queue, policy) => {
      state.configure(queue, policy)
      :done
    }
  }
}

pub fn look_up(state: Broker, query: Query) -> QueryResult {
  match query {
    :stats(queue) => :stats(state.stats(queue))
  }
}
