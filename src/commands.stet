// The commands that are logged, the queries that aren't, and what each does to the broker.
import bytes { Bytes }
import ./broker { Broker, Stats }
import ./messages { MessageId }
import ./queue_policy { Policy, QueueName }

pub type Command =
  | configure(queue: QueueName, policy: Policy)
  | send(queue: QueueName, body: List<u8>)

pub Command is Bytes

pub type Answer = done | sent(MessageId)

pub type Query = stats(queue: QueueName)
pub type QueryResult = stats(Stats?)

pub fn execute(edit state: Broker, command: Command) -> Answer {
  match command {
    :configure(queue, policy) => {
      state.configure(queue, policy)
      :done
    }
    :send(queue, body) => :sent(state.send(queue, body))
  }
}

pub fn look_up(state: Broker, query: Query) -> QueryResult {
  match query {
    :stats(queue) => :stats(state.stats(queue))
  }
}
