// The queues, and the rules for changing them. Nothing here waits or reads a clock, so a restart
// can run the logged commands again and get the same state.
import bytes { Bytes }
import sorted { SortedSet }
import server/state_machine
import ./messages { Message, MessageId }
import ./queue_policy { Policy, QueueName }
import ./refusal { Refusal }

const max_queues = 10_000

type Queue {
  policy: Policy,
  visible: SortedSet<MessageId> = SortedSet.new(),  // The messages that a worker could receive now.
}

// Each message names its queue. What a Queue holds is an index, which a restart builds again.
pub type Broker {
  queues: Map<QueueName, Queue> = Map(),
  messages: Map<MessageId, Message> = Map(),
  last_id: MessageId = MessageId(0),
}

pub fn Broker.new() -> Broker { Broker {} }

// ## Producers

pub fn Broker.send(edit self, queue: QueueName, body: [u8]) -> MessageId {
  if not @queues.has(queue) { fail Refusal.no_queue }
  @last_id = MessageId(Int(@last_id) + 1)
  @add(Message(@last_id, body, queue))
  @last_id
}

fn Broker.add(edit self, take message: Message) {
  _ = @queues[message.queue].visible.add(message.id)
  @messages.put(message.id, message)
}

// ## Operators

// Creates a queue, or replaces its policy.
pub fn Broker.configure(edit self, name: QueueName, policy: Policy) {
  if @queues.size >= max_queues and not @queues.has(name) { fail Refusal.too_many_queues }
  @queues.get_or_insert(name, Queue { policy }).policy = policy
}

pub data Stats { visible: Size, policy: Policy }

pub fn Broker.stats(self, name: QueueName) -> Stats? {
  queue = try @queues.get(name)
  Stats { visible: queue.visible.size(), policy: queue.policy }
}

// ## Snapshots

pub type Row =
  | header(last_id: MessageId)
  | queue(name: QueueName, policy: Policy)
  | message(Message)

pub Row is Bytes

pub Broker is state_machine.InRows {
  Row = Row

  fn each_row(self, save: fn(take Row)) {
    save(:header(@last_id))
    for name, queue in @queues { save(:queue(name, queue.policy)) }
    for _, message in @messages { save(:message(message)) }
  }

  fn restore(edit self, row: Row) {
    match row {
      :header(last_id) => @last_id = last_id
      :queue(name, policy) => @queues[name] = Queue { policy }
      :message(message) => @add(message)
    }
  }
}
