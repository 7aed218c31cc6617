// Finds the next message to deliver, the next to time out and each queue's delayed ones. It only
// holds what can be worked out from the messages, so it isn't saved. Remove a message from it
// before a change, and add it after.
import sorted { SortedMap }
import ./delay_index { DelayIndex }
import ./messages { Message, MessageId, QueueId }

// Its sets are SortedMaps with no values, since a proof can't see into a SortedSet.
pub type Index {
  visible: Map<QueueId, SortedMap<MessageId, ()>> = Map(),
  held: SortedMap<(Moment, MessageId), ()> = SortedMap.new(),
  pub readonly delayed: DelayIndex = DelayIndex.new(),
  sizes: Counts = Map(),
  dead_letters: Counts = Map(),  // By the queue that they were sent to.
}
  claim @held.is_valid()
  claim every _, ids in @visible { ids.is_valid() and ids.size > 0 }

// A count of 0 has no entry, so that a removed queue leaves nothing behind.
type Counts = Map<QueueId, Size>

fn count_up(edit counts: Counts, queue: QueueId) {
  counts[queue] = messages.one_more(counts.get(queue) else 0)
}

fn count_down(edit counts: Counts, queue: QueueId) {
  if counts[queue] == 1 { counts.swap_remove(queue) } else { counts[queue] -= 1 }
}

pub spec fn Index.has_visible(self, queue: QueueId, id: MessageId) -> Bool {
  @visible.get(queue) is some(ids) and ids.has(id)
}

pub spec fn Index.has_held(self, until: Moment, id: MessageId) -> Bool { @held.has((until, id)) }

pub spec fn Index.has_delayed(self, queue: QueueId, until: Moment, id: MessageId) -> Bool {
  @delayed.has(queue, until, id)
}

pub fn Index.new() -> Index {
  claim every queue: QueueId, id: MessageId { not result.has_visible(queue, id) }
  claim every until: Moment, id: MessageId { not result.has_held(until, id) }
  claim every queue: QueueId, until: Moment, id: MessageId {
    not result.has_delayed(queue, until, id)
  }

  claim every queue: QueueId {
    result.size_of(queue) == 0 and result.dead_letters_from(queue) == 0
  }

  Index {}
}

pub fn Index.add(edit self, message: Message, now: Moment) {
  claim every queue: QueueId, id: MessageId {
    is_added = message.visible_at <= now and queue == message.queue and id == message.id
    @has_visible(queue, id) == ((old self).has_visible(queue, id) or is_added)
  }

  claim every until: Moment, id: MessageId {
    is_held = message.visible_at > now and message.handle is not none
    is_added = is_held and until == message.visible_at and id == message.id
    @has_held(until, id) == ((old self).has_held(until, id) or is_added)
  }

  claim every queue: QueueId, until: Moment, id: MessageId {
    is_added = message.is_delayed(now)
      and (queue, until, id) == (message.queue, message.visible_at, message.id)
    @has_delayed(queue, until, id) == ((old self).has_delayed(queue, until, id) or is_added)
  }

  claim every queue: QueueId {
    @size_of(queue) == (old self).size_of(queue) + Int(queue == message.queue)
  }

  claim every queue: QueueId {
    is_added = message.is_dead_letter_from(queue)
    @dead_letters_from(queue) == (old self).dead_letters_from(queue) + Int(is_added)
  }

  count_up(edit @sizes, message.queue)
  if message.is_dead_letter() { count_up(edit @dead_letters, message.home) }
  if message.is_visible(now) {
    _ = @visible.get_or_insert(message.queue, SortedMap.new()).put(message.id, ())
  } else if message.is_delayed(now) {
    @delayed.add(message.queue, message.visible_at, message.id)
  } else {
    _ = @held.put((message.visible_at, message.id), ())
  }
}

pub fn Index.remove(edit self, message: Message) {
  spec was_held = (old self).has_held(message.visible_at, message.id)
  spec was_delayed = (old self).has_delayed(message.queue, message.visible_at, message.id)
  proved require was_held or was_delayed or @has_visible(message.queue, message.id)
  proved require @size_of(message.queue) > 0
  proved require if message.is_dead_letter() { @dead_letters_from(message.home) > 0 }
  claim every queue: QueueId, id: MessageId {
    is_removed = not was_held and not was_delayed and queue == message.queue and id == message.id
    @has_visible(queue, id) == ((old self).has_visible(queue, id) and not is_removed)
  }

  claim every until: Moment, id: MessageId {
    is_removed = until == message.visible_at and id == message.id
    @has_held(until, id) == ((old self).has_held(until, id) and not is_removed)
  }

  claim every queue: QueueId, until: Moment, id: MessageId {
    is_removed =
      not was_held and (queue, until, id) == (message.queue, message.visible_at, message.id)
    @has_delayed(queue, until, id) == ((old self).has_delayed(queue, until, id) and not is_removed)
  }

  claim every queue: QueueId {
    @size_of(queue) == (old self).size_of(queue) - Int(queue == message.queue)
  }

  claim every queue: QueueId {
    is_removed = message.is_dead_letter_from(queue)
    @dead_letters_from(queue) == (old self).dead_letters_from(queue) - Int(is_removed)
  }

  count_down(edit @sizes, message.queue)
  if message.is_dead_letter() { count_down(edit @dead_letters, message.home) }
  if @held.remove((message.visible_at, message.id)) is not none { return }
  if @delayed.remove(message.queue, message.visible_at, message.id) { return }

  edit ids = @visible[message.queue]
  if ids.remove(message.id) is none { panic("every message is in the index") }
  if ids.is_empty() { @visible.swap_remove(message.queue) }
}

pub fn Index.oldest_visible(self, queue: QueueId) -> MessageId? {
  claim if result is some(oldest) { @has_visible(queue, oldest) }
  claim every id: MessageId {
    if @has_visible(queue, id) { result is some(oldest) and oldest <= id }
  }

  @visible.get(queue)?.first()?.key
}

pub spec fn Index.visible_ids(self, queue: QueueId) -> [MessageId] {
  claim every id: MessageId { result.has(id) == @has_visible(queue, id) }
  claim result.all_distinct(id => id) and result.size == @visible_count(queue)

  ids = @visible.get(queue) else return []
  ids.entries().map(entry => entry.key)
}

pub fn Index.all_visible(self, queue: QueueId) -> List<MessageId> {
  claim result == @visible_ids(queue)

  @visible.get(queue)?.keys() else []
}

// The queues that have a visible message.
pub fn Index.stocked_queues(self) -> List<QueueId> {
  claim every queue: QueueId { result.has(queue) == (@oldest_visible(queue) is not none) }

  @visible.keys()
}

// The held message whose timeout ends first, and when that is.
pub fn Index.first_held(self) -> (Moment, MessageId)? {
  claim if result is some((until, id)) { @has_held(until, id) }
  claim every until: Moment, id: MessageId {
    if @has_held(until, id) { result is some((first, _)) and first <= until }
  }

  @held.first()?.key
}

pub fn Index.visible_count(self, queue: QueueId) -> Size { @visible.get(queue)?.size else 0 }

// How many messages the queue has, both visible and hidden.
pub fn Index.size_of(self, queue: QueueId) -> Size { @sizes.get(queue) else 0 }

// How many messages that were sent to the queue are now in other queues.
pub fn Index.dead_letters_from(self, queue: QueueId) -> Size { @dead_letters.get(queue) else 0 }
