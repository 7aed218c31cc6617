// One message, and the rules for changing it. Other modules can't write its fields.
import bytes { Bytes }
import uuid { Uuid }
import ./queue_policy { Delay, Policy, Timeout }

// Ids count from 1, so a lower one belongs to an older message.
pub type MessageId = distinct Int

// These three panic at 2^56 or beyond, which no run reaches. They have names so that a claim can
// allow that and no other panic.
pub fn next_id(id: MessageId) -> MessageId { MessageId(Int(id) + 1) }

pub fn next_queue_id(id: QueueId) -> QueueId { QueueId(Int(id) + 1) }

pub fn one_more(count: Size) -> Size { count + 1 }

// Queues are numbered from 0 as they're created. A message holds these and not names, so that
// moving it takes no memory, which a full server may not have.
pub type QueueId = distinct Int

// A delivery shares its message's body. With copies, many workers at once could run a nearly full
// server out of memory.
pub type Body = Frozen<List<u8>>

// A receipt handle. Its serial number sets it apart from the message's other handles, and its
// secret keeps anyone else from guessing it.
pub data Handle { message: MessageId, serial: Size, secret: Uuid }

pub type Message {
  pub readonly id: MessageId,
  pub readonly body: Body,
  pub readonly home: QueueId,  // The queue that it was sent to.
  pub readonly queue: QueueId,
  pub readonly visible_at: Moment,
  pub readonly receives: Size = 0,  // How often it's been received since it entered this queue.
  pub readonly handles_issued: Size = 0,
  pub readonly handle: Handle? = none,  // The only handle that works.
}
  // That handle is the last one that was issued for this message.
  claim if @handle is some(latest) { latest.message == @id and latest.serial == @handles_issued }

pub Message is Bytes

pub fn Message.new(id: MessageId, take body: Body, queue: QueueId, visible_at: Moment) -> Message {
  Message { id, body, home: queue, queue, visible_at }
}

// For a snapshot, which saves a large body apart from its message.
pub fn Message.with_body(self, take body: List<u8>) -> Message {
  Message { ..self, body: Frozen.of(body) }
}

pub fn Message.is_visible(self, now: Moment) -> Bool { @visible_at <= now }

// A hidden message that no worker holds is waiting for a delay to end.
pub fn Message.is_delayed(self, now: Moment) -> Bool { @visible_at > now and @handle is none }

// Hides the message for the queue's timeout, and returns a handle that replaces the last one.
pub fn Message.receive(edit self, policy: Policy, now: Moment, secret: Uuid) -> Handle {
  require @is_visible(now), policy.allows_another_receive(@receives)
  proved require @visible_at <= now,
    if policy.limit is some(limit) { @receives < limit.max_receives }

  @visible_at = now + policy.timeout
  @receives = one_more(@receives)
  @handles_issued = one_more(@handles_issued)
  handle = Handle { message: @id, serial: @handles_issued, secret }
  @handle = handle
  handle
}

pub spec fn Message.hidden_until(self, visible_at: Moment) -> Message {
  Message { ..self, visible_at }
}

// Keeps the message hidden for at least `timeout` from now.
pub fn Message.extend(edit self, timeout: Timeout, now: Moment) {
  @visible_at = max(@visible_at, now + timeout)
}

// The message as it is once it's been given back: no worker holds it, and its receive still counts.
pub spec fn Message.released_until(self, visible_at: Moment) -> Message {
  Message { ..self, visible_at, handle: none }
}

// Ends the worker's time, however much was left, and hides the message for `delay` from now.
pub fn Message.release(edit self, delay: Delay, now: Moment) {
  @visible_at = now + delay
  @handle = none
}

pub fn Message.is_dead_letter(self) -> Bool { @queue != @home }

pub spec fn Message.is_dead_letter_from(self, queue: QueueId) -> Bool {
  @home == queue and @queue != queue
}

// The message as it is after a move: it starts afresh, and no worker holds it.
pub spec fn Message.moved_to(self, queue: QueueId) -> Message {
  Message { ..self, queue, receives: 0, handle: none }
}

// Moves the message to a queue in which it starts afresh. No worker holds it there.
pub fn Message.move_to(edit self, queue: QueueId, now: Moment) {
  require @is_visible(now), queue != @queue
  proved require @visible_at <= now, queue != @queue
  claim self == (old self).moved_to(queue)

  @queue = queue
  @receives = 0
  @handle = none
}
