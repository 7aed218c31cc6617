// The messages, together with their index. Every change goes through here, so the two always agree.
import ./index { Index }
import ./messages { Message, MessageId, QueueId }

pub type Store {
  pub readonly messages: Map<MessageId, Message> = Map(),
  index: Index = Index.new(),
  room: Size = 0,  // The most that `messages` has held since it last gave memory back.
}
  // Each message is stored under its own id. It's in the index once: on offer in its queue, or
  // waiting for its timeout if it has a handle, or for its delay if it has none.
  claim every id, message in @messages {
    is_waiting = not @index.has_visible(message.queue, id)
    message.id == id
      and @index.has_held(message.visible_at, id) == (is_waiting and message.handle is not none)
      and @index.has_delayed(message.queue, message.visible_at, id)
        == (is_waiting and message.handle is none)
  }

  // The index has nothing else, and it counts each queue's messages and dead letters.
  claim every queue: QueueId, id: MessageId {
    if @index.has_visible(queue, id) { @messages.get(id)?.queue == queue }
  }

  claim every until: Moment, id: MessageId {
    if @index.has_held(until, id) { @messages.get(id)?.visible_at == until }
  }

  claim every queue: QueueId, until: Moment, id: MessageId {
    if @index.has_delayed(queue, until, id) {
      @messages.get(id) is some(message) and message.queue == queue and message.visible_at == until
    }
  }

  claim every queue: QueueId {
    @index.size_of(queue) == @messages.values().count(message => message.queue == queue)
  }

  claim every queue: QueueId {
    @index.dead_letters_from(queue)
      == @messages.values().count(message => message.is_dead_letter_from(queue))
  }

// Whether a message was visible when it was last put here. If so, a receive can find it.
pub spec fn Store.is_offered(self, id: MessageId) -> Bool {
  @messages.get(id) is some(message) and @index.has_visible(message.queue, id)
}

pub spec fn Store.is_offered_in(self, queue: QueueId, id: MessageId) -> Bool {
  @is_offered(id) and @messages[id].queue == queue
}

pub spec fn Store.is_delayed_in(self, queue: QueueId, message: Message) -> Bool {
  message.queue == queue and message.handle is none and not @is_offered(message.id)
}

pub spec fn keeps_others(before: Store, after: Store, id: MessageId) -> Bool {
  every other: MessageId {
    if other != id {
      after.messages.get(other) == before.messages.get(other)
        and after.is_offered(other) == before.is_offered(other)
    }
  }
}

pub fn Store.new() -> Store {
  claim result.messages.is_empty()

  Store {}
}

// Adds a message, or replaces the one that has its id.
pub fn Store.put(edit self, take message: Message, now: Moment) {
  claim @messages.get(message.id) == message
  claim @is_offered(message.id) == (message.visible_at <= now)
  claim keeps_others(old self, self, message.id)

  if @messages.get(message.id) is some(previous) { @index.remove(previous) }
  @index.add(message, now)
  @messages.put(message.id, message)
  @room = max(@room, @messages.size)
}

pub fn Store.remove(edit self, id: MessageId) {
  proved require @messages.has(id)
  claim not @messages.has(id) and keeps_others(old self, self, id)

  @index.remove(@messages[id])
  @messages.swap_remove(id)

  // A Map keeps its room as it empties, so a server that had been full would stay nearly full.
  if @messages.size < @room / 4 {
    @messages.shrink_to_fit()
    @room = @messages.size
  }
}

pub fn Store.oldest_offered(self, queue: QueueId) -> MessageId? {
  claim if result is some(oldest) { @is_offered_in(queue, oldest) }
  claim every id, _ in @messages {
    if @is_offered_in(queue, id) { result is some(oldest) and oldest <= id }
  }

  @index.oldest_visible(queue)
}

pub fn Store.all_offered(self, queue: QueueId) -> List<MessageId> {
  claim every id: MessageId { result.has(id) == @is_offered_in(queue, id) }
  claim result.all_distinct(id => id)

  @index.all_visible(queue)
}

// The queues that have a message on offer.
pub fn Store.stocked_queues(self) -> List<QueueId> {
  claim every queue: QueueId { result.has(queue) == (@oldest_offered(queue) is not none) }

  @index.stocked_queues()
}

// Of the messages that aren't on offer, the one whose timeout or delay ends first, and when.
pub fn Store.next_due(self) -> (Moment, MessageId)? {
  claim if result is some((until, id)) {
    @messages.get(id)?.visible_at == until and not @is_offered(id)
  }

  claim every id, message in @messages {
    @is_offered(id) or (result is some((until, _)) and until <= message.visible_at)
  }

  delayed = @index.delayed.first() else return @index.first_held()
  held = @index.first_held() else return delayed
  if held.0 <= delayed.0 { held } else { delayed }
}

// The message that's next due, if its timeout or delay has ended by `now`.
pub fn Store.first_due_by(self, now: Moment) -> MessageId? {
  (until, id) = try @next_due()
  if until <= now { id } else { none }
}

// When the first worker's time ends. Nobody holds a delayed message, so delays don't count.
pub fn Store.first_hold(self) -> Moment? {
  claim every id, message in @messages {
    @is_offered(id) or message.handle is none or (result is some(end) and end <= message.visible_at)
  }

  @index.first_held().map(((until, _)) => until)
}

pub fn Store.offered_count(self, queue: QueueId) -> Size {
  claim result == @messages.values().count(message => @is_offered_in(queue, message.id))

  spec offered = @messages.values().filter(message => @is_offered_in(queue, message.id))
  spec ids = @index.visible_ids(queue)
  prove offered.size <= ids.size by { pigeonhole(offered, message => message.id, ids) }
  prove every id in ids { offered.has(@messages[id]) }
  prove ids.size <= offered.size by { pigeonhole(ids, id => @messages[id], offered) }
  prove ids.size == @index.visible_count(queue)
  prove offered.size == @messages.values().count(message => @is_offered_in(queue, message.id))
  @index.visible_count(queue)
}

pub fn Store.delayed_count(self, queue: QueueId) -> Size {
  claim result == @messages.values().count(message => @is_delayed_in(queue, message))

  spec delayed = @messages.values().filter(message => @is_delayed_in(queue, message))
  spec keys = @index.delayed.all_in(queue)
  prove delayed.size <= keys.size by {
    pigeonhole(delayed, message => (message.visible_at, message.id), keys)
  }

  prove every key in keys { @index.has_delayed(queue, key.0, key.1) }
  prove every key in keys { delayed.has(@messages[key.1]) }
  prove keys.size <= delayed.size by { pigeonhole(keys, key => @messages[key.1], delayed) }
  prove keys.size == @index.delayed.count_in(queue)
  prove delayed.size == @messages.values().count(message => @is_delayed_in(queue, message))
  @index.delayed.count_in(queue)
}

// When the queue's soonest delay ends, and whose it is.
pub fn Store.first_delayed(self, queue: QueueId) -> (Moment, MessageId)? {
  claim if result is some((until, id)) {
    @messages.get(id) is some(message)
      and @is_delayed_in(queue, message)
      and message.visible_at == until
  }

  claim every _, message in @messages {
    if @is_delayed_in(queue, message) { result is some((until, _)) and until <= message.visible_at }
  }

  @index.delayed.first_in(queue)
}

pub fn Store.size_of(self, queue: QueueId) -> Size {
  claim result == @messages.values().count(message => message.queue == queue)

  @index.size_of(queue)
}

// Whether any message is in the queue, or was sent to it.
pub fn Store.refers_to(self, queue: QueueId) -> Bool {
  claim result == any _, message in @messages { message.queue == queue or message.home == queue }

  @index.size_of(queue) > 0 or @index.dead_letters_from(queue) > 0
}
