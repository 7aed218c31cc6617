// The delayed messages, in the order that they're due, both within each queue and over all of them.
// Each has just one entry, so that releasing a held message needs no more memory than it had.
import sorted { SortedMap }
import ./messages { MessageId, QueueId }

pub type DelayIndex {
  queues: Map<QueueId, SortedMap<(Moment, MessageId), ()>> = Map(),
  fronts: SortedMap<(Moment, QueueId), ()> = SortedMap.new(),
}
  claim @fronts.is_valid()
  claim every _, delays in @queues { delays.is_valid() }

  // `fronts` has the end of each queue's soonest delay, and nothing else.
  claim every until: Moment, queue: QueueId {
    @fronts.has((until, queue)) == (@queues.get(queue)?.first()?.key.0 == until)
  }

pub spec fn DelayIndex.has(self, queue: QueueId, until: Moment, id: MessageId) -> Bool {
  @queues.get(queue) is some(delays) and delays.has((until, id))
}

pub fn DelayIndex.new() -> DelayIndex {
  claim every queue: QueueId, until: Moment, id: MessageId { not result.has(queue, until, id) }

  DelayIndex {}
}

pub fn DelayIndex.add(edit self, queue: QueueId, until: Moment, id: MessageId) {
  claim every other: QueueId, end: Moment, message: MessageId {
    is_added = (other, end, message) == (queue, until, id)
    @has(other, end, message) == ((old self).has(other, end, message) or is_added)
  }

  edit delays = @queues.get_or_insert(queue, SortedMap.new())
  if delays.first() is some(front) { _ = @fronts.remove((front.key.0, queue)) }
  _ = delays.put((until, id), ())
  if delays.first() is some(front) { _ = @fronts.put((front.key.0, queue), ()) }
}

// Returns whether it was there.
pub fn DelayIndex.remove(edit self, queue: QueueId, until: Moment, id: MessageId) -> Bool {
  claim result == (old self).has(queue, until, id)
  claim every other: QueueId, end: Moment, message: MessageId {
    is_removed = (other, end, message) == (queue, until, id)
    @has(other, end, message) == ((old self).has(other, end, message) and not is_removed)
  }

  edit delays = @queues.get(queue) else return false
  if not delays.has((until, id)) { return false }
  if delays.first() is some(front) { _ = @fronts.remove((front.key.0, queue)) }
  _ = delays.remove((until, id))
  if delays.first() is some(front) {
    _ = @fronts.put((front.key.0, queue), ())
  } else {
    @queues.swap_remove(queue)
  }

  true
}

// When the queue's soonest delay ends, and whose it is.
pub fn DelayIndex.first_in(self, queue: QueueId) -> (Moment, MessageId)? {
  claim if result is some((until, id)) { @has(queue, until, id) }
  claim every until: Moment, id: MessageId {
    if @has(queue, until, id) { result is some((first, _)) and first <= until }
  }

  @queues.get(queue)?.first()?.key
}

// The same, over all the queues.
pub fn DelayIndex.first(self) -> (Moment, MessageId)? {
  claim if result is some((until, id)) {
    any queue: QueueId { @has(queue, until, id) }
  }

  claim every queue: QueueId, until: Moment, id: MessageId {
    if @has(queue, until, id) { result is some((first, _)) and first <= until }
  }

  (_, queue) = try @fronts.first()?.key
  @first_in(queue)
}

pub spec fn DelayIndex.all_in(self, queue: QueueId) -> [(Moment, MessageId)] {
  claim every until: Moment, id: MessageId { result.has((until, id)) == @has(queue, until, id) }
  claim result.all_distinct(delay => delay) and result.size == @count_in(queue)

  delays = @queues.get(queue) else return []
  delays.entries().map(entry => entry.key)
}

pub fn DelayIndex.count_in(self, queue: QueueId) -> Size { @queues.get(queue)?.size else 0 }
