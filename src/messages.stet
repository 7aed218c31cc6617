// One message, and the rules for changing it. Other modules can't write its fields.
import bytes { Bytes }
import ./queue_policy { QueueName }

// Ids count from 1, so a lower one belongs to an older message.
pub type MessageId = distinct Int

pub type Message {
  pub readonly id: MessageId,
  pub readonly body: List<u8>,
  pub readonly queue: QueueName,
}

pub Message is Bytes

pub fn Message.new(id: MessageId, take body: List<u8>, queue: QueueName) -> Message {
  Message { id, body, queue }
}
