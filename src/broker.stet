// The queues, and the rules for changing them. Nothing here waits or reads a clock, so a restart
// can run the logged commands again and get the same state.
import bytes { Bytes }
import server/state_machine
import ./queue_policy { Policy, QueueName }
import ./refusal { Refusal }

const max_queues = 10_000

type Queue { policy: Policy }

pub type Broker { queues: Map<QueueName, Queue> = Map() }

pub fn Broker.new() -> Broker { Broker {} }

// ## Operators

// Creates a queue, or replaces its policy.
pub fn Broker.configure(edit self, name: QueueName, policy: Policy) {
  if @queues.size >= max_queues and not @queues.has(name) { fail Refusal.too_many_queues }
  @queues.get_or_insert(name, Queue { policy }).policy = policy
}

pub data Stats { policy: Policy }

pub fn Broker.stats(self, name: QueueName) -> Stats? {
  queue = try @queues.get(name)
  Stats { policy: queue.policy }
}

// ## Snapshots

pub type Row = queue(name: QueueName, policy: Policy)

pub Row is Bytes

pub Broker is state_machine.InRows {
  Row = Row

  fn each_row(self, save: fn(take Row)) {
    for name, queue in @queues { save(:queue(name, queue.policy)) }
  }

  fn restore(edit self, row: Row) {
    match row {
      :queue(name, policy) => @queues[name] = Queue { policy }
    }
  }
}
