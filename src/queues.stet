// The queues that exist, and their policies. Clients know a queue by its name, and messages know it
// by its id.
import ./messages { QueueId }
import ./queue_policy { Policy, QueueName }

pub data Queue { name: QueueName, policy: Policy }

pub type Queues {
  pub readonly by_id: Map<QueueId, Queue> = Map(),
  pub readonly ids: Map<QueueName, QueueId> = Map(),
  highest_id: QueueId = QueueId(-1),  // No client sees an id, so a snapshot needn't keep this.
}
  // Each queue has one name and one id, and no other queue has either.
  claim every id, queue in @by_id { @ids.get(queue.name) == id and id <= @highest_id }
  claim every name, id in @ids { @by_id.get(id)?.name == name }

pub fn Queues.new() -> Queues {
  claim result.by_id.is_empty() and result.ids.is_empty()

  Queues {}
}

pub fn Queues.has(self, name: QueueName) -> Bool { @ids.has(name) }

pub fn Queues.policy(self, name: QueueName) -> read Policy? {
  @by_id.get(try @ids.get(name))?.policy
}

// Makes a queue, or replaces its policy and returns the previous one.
pub fn Queues.set_policy(edit self, name: QueueName, policy: Policy) -> Policy? {
  claim result == (old self).policy(name)
  claim @ids.get(name) is some(id)
    and @by_id.get(id) == Queue { name, policy }
    and (if (old self).has(name) { (old @ids).get(name) == id } else { not (old @by_id).has(id) })
    and every other: QueueId { other == id or @by_id.get(other) == (old @by_id).get(other) }
  claim every other: QueueName { other == name or @ids.get(other) == (old @ids).get(other) }

  if @ids.get(name) is some(id) { return replace(edit @by_id[id].policy, policy) }
  @add(messages.next_queue_id(@highest_id), name, policy)
  none
}

pub fn Queues.add(edit self, id: QueueId, name: QueueName, policy: Policy) {
  proved require not @by_id.has(id) and not @has(name)

  @by_id[id] = Queue { name, policy }
  @ids[name] = id
  @highest_id = max(@highest_id, id)
}

pub fn Queues.remove(edit self, id: QueueId) {
  proved require @by_id.has(id)

  @ids.swap_remove(@by_id[id].name)
  @by_id.swap_remove(id)
}

pub fn Queues.is_dead_letter_queue(self, name: QueueName) -> Bool {
  @by_id.any((_, queue) => queue.policy.limit is some(limit) and limit.dead_letter_queue == name)
}
