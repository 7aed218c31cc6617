// One message, and the rules for changing it. Other modules can't write its fields.
import bytes { Bytes }
import uuid { Uuid }
import ./queue_policy { Policy, QueueName, Timeout }

// Ids count from 1, so a lower one belongs to an older message.
pub type MessageId = distinct Int

// A delivery shares its message's body. With copies, many workers at once could run a nearly full
// server out of memory.
pub type Body = Frozen<List<u8>>

// A receipt handle. Its serial number sets it apart from the message's other handles, and its
// secret keeps anyone else from guessing it.
pub data Handle { message: MessageId, serial: Size, secret: Uuid }

pub type Message {
  pub readonly id: MessageId,
  pub readonly body: Body,
  pub readonly queue: QueueName,
  pub readonly visible_at: Moment,
  pub readonly receives: Size = 0,  // How often it's been received since it entered this queue.
  pub readonly handles_issued: Size = 0,
  pub readonly handle: Handle? = none,  // The only handle that works.
  // The queues that it left as a dead letter, in order.
  pub readonly died_in: List<QueueName> = [],
}

pub Message is Bytes

pub fn Message.new(id: MessageId, take body: Body, queue: QueueName, now: Moment) -> Message {
  Message { id, body, queue, visible_at: now }
}

// For a snapshot, which saves a large body apart from its message.
pub fn Message.with_body(self, take body: List<u8>) -> Message {
  Message { ..self, body: Frozen.of(body) }
}

pub fn Message.is_visible(self, now: Moment) -> Bool { @visible_at <= now }

// Hides the message for the queue's timeout, and returns a handle that replaces the last one.
pub fn Message.receive(edit self, policy: Policy, now: Moment, secret: Uuid) -> Handle {
  require @is_visible(now), policy.allows_another_receive(@receives)

  @visible_at = now + policy.timeout
  @receives += 1
  @handles_issued += 1
  handle = Handle { message: @id, serial: @handles_issued, secret }
  @handle = handle
  handle
}

// Keeps the message hidden for at least `timeout` from now.
pub fn Message.extend(edit self, timeout: Timeout, now: Moment) {
  @visible_at = max(@visible_at, now + timeout)
}

pub fn Message.move_to_dead_letters(edit self, dead_letter_queue: QueueName) {
  @died_in.push(@queue)
  @start_afresh_in(dead_letter_queue)
}

pub fn Message.is_dead_letter(self) -> Bool { not @died_in.is_empty() }

// Returns a dead letter to the queue that it came from.
pub fn Message.move_back(edit self) {
  require @is_dead_letter()

  @start_afresh_in(@died_in.remove(@died_in.size - 1))
}

fn Message.start_afresh_in(edit self, take queue: QueueName) {
  @queue = queue
  @receives = 0
  @handle = none
}
