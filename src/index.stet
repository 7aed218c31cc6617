// Finds the next message to deliver, the next to time out and each queue's delayed ones. It only
// holds what can be worked out from the messages, so it isn't saved. Remove a message from it
// before a change, and add it after.
import sorted { SortedMap }
import ./messages { Message, MessageId, QueueId }

// Its sets are SortedMaps with no values, since a proof can't see into a SortedSet.
pub type Index {
  visible: Map<QueueId, SortedMap<MessageId, ()>> = Map(),
  hidden: SortedMap<(Moment, MessageId), ()> = SortedMap.new(),
  delayed: Map<QueueId, SortedMap<(Moment, MessageId), ()>> = Map(),  // These are in `hidden` too.
  sizes: Map<QueueId, Size> = Map(),
}
  claim @hidden.is_valid()
  claim every _, ids in @visible { ids.is_valid() and ids.size > 0 }
  claim every _, delays in @delayed { delays.is_valid() }

pub spec fn Index.has_visible(self, queue: QueueId, id: MessageId) -> Bool {
  @visible.get(queue) is some(ids) and ids.has(id)
}

pub spec fn Index.has_hidden(self, until: Moment, id: MessageId) -> Bool {
  @hidden.has((until, id))
}

pub spec fn Index.has_delayed(self, queue: QueueId, until: Moment, id: MessageId) -> Bool {
  @delayed.get(queue) is some(delays) and delays.has((until, id))
}

pub fn Index.new() -> Index {
  claim every queue: QueueId, id: MessageId { not result.has_visible(queue, id) }
  claim every until: Moment, id: MessageId { not result.has_hidden(until, id) }
  claim every queue: QueueId, until: Moment, id: MessageId {
    not result.has_delayed(queue, until, id)
  }

  claim every queue: QueueId { result.size_of(queue) == 0 }

  Index {}
}

pub fn Index.add(edit self, message: Message, now: Moment) {
  claim every queue: QueueId, id: MessageId {
    is_added = message.visible_at <= now and queue == message.queue and id == message.id
    @has_visible(queue, id) == ((old self).has_visible(queue, id) or is_added)
  }

  claim every until: Moment, id: MessageId {
    is_added = message.visible_at > now and until == message.visible_at and id == message.id
    @has_hidden(until, id) == ((old self).has_hidden(until, id) or is_added)
  }

  claim every queue: QueueId, until: Moment, id: MessageId {
    is_added = message.is_delayed(now)
      and (queue, until, id) == (message.queue, message.visible_at, message.id)
    @has_delayed(queue, until, id) == ((old self).has_delayed(queue, until, id) or is_added)
  }

  claim every queue: QueueId {
    @size_of(queue) == (old self).size_of(queue) + Int(queue == message.queue)
  }

  @sizes[message.queue] = messages.one_more(@size_of(message.queue))
  if message.is_visible(now) {
    _ = @visible.get_or_insert(message.queue, SortedMap.new()).put(message.id, ())
  } else {
    _ = @hidden.put((message.visible_at, message.id), ())
  }

  if message.is_delayed(now) {
    edit delays = @delayed.get_or_insert(message.queue, SortedMap.new())
    _ = delays.put((message.visible_at, message.id), ())
  }
}

pub fn Index.remove(edit self, message: Message) {
  spec was_hidden = (old self).has_hidden(message.visible_at, message.id)
  proved require was_hidden or @has_visible(message.queue, message.id), @size_of(message.queue) > 0
  claim every queue: QueueId, id: MessageId {
    is_removed = not was_hidden and queue == message.queue and id == message.id
    @has_visible(queue, id) == ((old self).has_visible(queue, id) and not is_removed)
  }

  claim every until: Moment, id: MessageId {
    is_removed = until == message.visible_at and id == message.id
    @has_hidden(until, id) == ((old self).has_hidden(until, id) and not is_removed)
  }

  claim every queue: QueueId, until: Moment, id: MessageId {
    is_removed = (queue, until, id) == (message.queue, message.visible_at, message.id)
    @has_delayed(queue, until, id) == ((old self).has_delayed(queue, until, id) and not is_removed)
  }

  claim every queue: QueueId {
    @size_of(queue) == (old self).size_of(queue) - Int(queue == message.queue)
  }

  @sizes[message.queue] -= 1
  if edit @delayed.get(message.queue) is some(delays) {
    _ = delays.remove((message.visible_at, message.id))
    if delays.is_empty() { @delayed.swap_remove(message.queue) }
  }

  if @hidden.remove((message.visible_at, message.id)) is not none { return }

  edit ids = @visible[message.queue]
  if ids.remove(message.id) is none { panic("every message is in the index") }
  if ids.is_empty() { @visible.swap_remove(message.queue) }
}

pub fn Index.oldest_visible(self, queue: QueueId) -> MessageId? {
  claim if result is some(oldest) { @has_visible(queue, oldest) }
  claim every id: MessageId {
    if @has_visible(queue, id) { result is some(oldest) and oldest <= id }
  }

  @visible.get(queue)?.first()?.key
}

pub spec fn Index.visible_ids(self, queue: QueueId) -> [MessageId] {
  claim every id: MessageId { result.has(id) == @has_visible(queue, id) }
  claim result.all_distinct(id => id) and result.size == @visible_count(queue)

  ids = @visible.get(queue) else return []
  ids.entries().map(entry => entry.key)
}

pub fn Index.all_visible(self, queue: QueueId) -> List<MessageId> {
  claim result == @visible_ids(queue)

  @visible.get(queue)?.keys() else []
}

// The queues that have a visible message.
pub fn Index.stocked_queues(self) -> List<QueueId> {
  claim every queue: QueueId { result.has(queue) == (@oldest_visible(queue) is not none) }

  @visible.keys()
}

// The hidden message whose timeout ends first, and when that is.
pub fn Index.first_hidden(self) -> (Moment, MessageId)? {
  claim if result is some((until, id)) { @has_hidden(until, id) }
  claim every until: Moment, id: MessageId {
    if @has_hidden(until, id) { result is some((first, _)) and first <= until }
  }

  @hidden.first()?.key
}

// When the queue's soonest delay ends, and whose it is.
pub fn Index.first_delayed(self, queue: QueueId) -> (Moment, MessageId)? {
  claim if result is some((until, id)) { @has_delayed(queue, until, id) }
  claim every until: Moment, id: MessageId {
    if @has_delayed(queue, until, id) { result is some((first, _)) and first <= until }
  }

  @delayed.get(queue)?.first()?.key
}

pub spec fn Index.delays(self, queue: QueueId) -> [(Moment, MessageId)] {
  claim every until: Moment, id: MessageId {
    result.has((until, id)) == @has_delayed(queue, until, id)
  }

  claim result.all_distinct(delay => delay) and result.size == @delayed_count(queue)

  delays = @delayed.get(queue) else return []
  delays.entries().map(entry => entry.key)
}

pub fn Index.delayed_count(self, queue: QueueId) -> Size { @delayed.get(queue)?.size else 0 }

pub fn Index.visible_count(self, queue: QueueId) -> Size { @visible.get(queue)?.size else 0 }

// How many messages the queue has, both visible and hidden.
pub fn Index.size_of(self, queue: QueueId) -> Size { @sizes.get(queue) else 0 }
