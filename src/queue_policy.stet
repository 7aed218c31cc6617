// A queue's name, and what an operator can set for it. Each limit is part of a type, so it's
// checked where the value is read from a client or from the disk.

const max_name_size = 128
const max_timeout = 24h * 365
const max_delay = 24h * 365

pub type QueueName = Text where is_queue_name(it)
pub type Timeout = Duration where 1ms <= it <= max_timeout
pub type Delay = Duration where 0s <= it <= max_delay
pub type MaxReceives = Int where it >= 1

// A message that's been received `max_receives` times moves on, when its last timeout passes.
pub data ReceiveLimit { max_receives: MaxReceives, dead_letter_queue: QueueName }

pub data Policy { timeout: Timeout, limit: ReceiveLimit? = none }

pub fn Policy.allows_another_receive(self, receives: Size) -> Bool {
  limit = @limit else return true
  receives < limit.max_receives
}

fn is_queue_name(text: Str) -> Bool {
  1 <= text.size <= max_name_size
    and text.bytes.all(byte => byte is 'a'..='z' | 'A'..='Z' | '0'..='9' | '-' | '_' | '.')
}
