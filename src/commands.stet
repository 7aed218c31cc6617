// The commands that are logged, the queries that aren't, and what each does to the broker.
import bytes { Bytes }
import uuid { Uuid }
import ./broker { Broker, Delivery, Outlook, Stats }
import ./messages { Body, Handle, MessageId }
import ./queue_policy { Policy, QueueName, Timeout }

// A command carries its time and its random numbers, so that it does the same after a restart.
pub data Command { now: Moment, action: Action }

pub Command is Bytes

pub type Action =
  | configure(queue: QueueName, policy: Policy)
  | send(queue: QueueName, body: Body)
  | receive(queue: QueueName, secret: Uuid)
  | delete(handle: Handle)
  | extend(handle: Handle, timeout: Timeout)
  | redrive(queue: QueueName)
  | pass_time

pub type Answer =
  | done
  | sent(MessageId)
  | received(Delivery)
  | extended(time_left: Duration)
  | moved(count: Size)

pub type Query = stats(queue: QueueName) | outlook
pub type QueryResult = stats(Stats?) | outlook(Outlook)

pub fn execute(edit state: Broker, command: Command) -> Answer {
  state.advance_to(command.now)
  match command.action {
    :configure(queue, policy) => {
      state.configure(queue, policy)
      :done
    }
    :send(queue, body) => :sent(state.send(queue, body))
    :receive(queue, secret) => :received(state.receive(queue, secret))
    :delete(handle) => {
      state.delete(handle)
      :done
    }
    :extend(handle, timeout) => :extended(state.extend(handle, timeout))
    :redrive(queue) => :moved(state.redrive(queue))
    :pass_time => :done
  }
}

// Refuses a receive that would find nothing, so that polling an empty queue writes nothing to disk.
pub fn precheck(state: Broker, command: Command) {
  if command.action is :receive(queue, _) and not state.has_timeout_due(command.now) {
    _ = state.oldest_visible(queue)
  }
}

// When memory is short, these are refused and the others go on, so that workers can free some.
pub fn may_grow(command: Command) -> Bool {
  match command.action {
    :configure(_, _) | :send(_, _) => true
    :receive(_, _) | :delete(_) | :extend(_, _) | :redrive(_) | :pass_time => false
  }
}

pub fn look_up(state: Broker, query: Query) -> QueryResult {
  claim never panics
  claim match query {
    :stats(queue) => result is :stats(stats) and state.has_stats(queue, stats)
    :outlook => result is :outlook(outlook) and state.has_outlook(outlook)
  }

  match query {
    :stats(queue) => :stats(state.stats(queue))
    :outlook => :outlook(state.outlook())
  }
}
