// A queue's name, and what an operator can set for it. Each limit is part of a type, so it's
// checked where the value is read from a client or from the disk.

const max_name_size = 128
const max_timeout = 24h * 365
const max_delay = 24h * 365

pub type QueueName = Text where is_queue_name(it)
pub type Timeout = Duration where 1ms <= it <= max_timeout
pub type Delay = Duration where 0s <= it <= max_delay
pub type MaxReceives = Int where it >= 1

// A message that's been received `max_receives` times moves on, when its last timeout passes or
// it's released.
pub data ReceiveLimit { max_receives: MaxReceives, dead_letter_queue: QueueName }

pub data Policy { timeout: Timeout, limit: ReceiveLimit? = none }

pub fn Policy.allows_another_receive(self, receives: Size) -> Bool {
  limit = @limit else return true
  receives < limit.max_receives
}

// How long a message is delayed when it's released with no delay given.
pub data Backoff { first: Delay, longest: Delay } where first <= longest

pub const no_backoff: Backoff = Backoff { first: 0s, longest: 0s }

// In microseconds, what the back-off would be with no upper limit.
spec fn Backoff.doubled(self, receives: Int) -> Int {
  if receives <= 1 { @first.micros() } else { 2 * @doubled(receives - 1) }
}

pub spec fn Backoff.is_delay_after(self, receives: Int, delay: Duration) -> Bool {
  delay.micros() == min(@doubled(receives), @longest.micros())
}

pub fn Backoff.after(self, receives: Size) -> Delay {
  claim @is_delay_after(receives, result)

  // **Harm.** However many receives there have been, it never wraps round or runs away.
  claim @first <= result <= @longest

  var delay = @first, counted = 1

  // It stops once doubling changes nothing, so many receives take no longer than a few.
  while counted < receives and 0s < delay < @longest {
    delay = min(delay * 2, @longest)
    counted += 1
  }

  delay
}

fn is_queue_name(text: Str) -> Bool {
  1 <= text.size <= max_name_size
    and text.bytes.all(byte => byte is 'a'..='z' | 'A'..='Z' | '0'..='9' | '-' | '_' | '.')
}
