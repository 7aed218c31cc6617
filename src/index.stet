// Finds the next message to deliver and the next to time out. It only holds what can be worked out
// from the messages, so it isn't saved. Remove a message from it before a change, and add it after.
import sorted { SortedSet }
import ./messages { Message, MessageId, QueueId }

pub type Index {
  visible: Map<QueueId, SortedSet<MessageId>> = Map(),  // No set here is empty.
  hidden: SortedSet<(Moment, MessageId)> = SortedSet.new(),
  hidden_counts: Map<QueueId, Size> = Map(),
}

pub fn Index.new() -> Index { Index {} }

pub fn Index.add(edit self, message: Message, now: Moment) {
  if message.is_visible(now) {
    _ = @visible.get_or_insert(message.queue, SortedSet.new()).add(message.id)
  } else {
    _ = @hidden.add((message.visible_at, message.id))
    @hidden_counts.get_or_insert(message.queue, 0) += 1
  }
}

pub fn Index.remove(edit self, message: Message) {
  if @hidden.remove((message.visible_at, message.id)) {
    @hidden_counts[message.queue] -= 1
    return
  }

  edit ids = @visible[message.queue]
  if not ids.remove(message.id) { panic("every message is in the index") }
  if ids.is_empty() { @visible.swap_remove(message.queue) }
}

pub fn Index.oldest_visible(self, queue: QueueId) -> MessageId? { @visible.get(queue)?.first() }

pub fn Index.all_visible(self, queue: QueueId) -> List<MessageId> {
  @visible.get(queue)?.keys() else []
}

// The queues that have a visible message.
pub fn Index.stocked_queues(self) -> List<QueueId> { @visible.keys() }

pub fn Index.next_timeout(self) -> Moment? { @hidden.first().map(((visible_at, _)) => visible_at) }

// Returns a message that was added as hidden, and whose timeout has passed by `now`.
pub fn Index.first_timed_out(self, now: Moment) -> MessageId? {
  (visible_at, id) = try @hidden.first()
  if visible_at <= now { id } else { none }
}

pub fn Index.visible_count(self, queue: QueueId) -> Size { @visible.get(queue)?.size() else 0 }

pub fn Index.hidden_count(self, queue: QueueId) -> Size { @hidden_counts.get(queue) else 0 }
