// The commands as earlier builds logged them. A crash leaves such a log, and an operator can have
// this build run it by setting DATA_NEW_RULES=1. Each command is upgraded as it's read, so no other
// code sees these types. Don't add to them.
part of commands

data CommandV1 { now: Moment, date_offset: Duration = 0s, action: ActionV1 }

pub CommandV1 is Bytes

type ActionV1 =
  | configure(queue: QueueName, policy: Policy)
  | send(queue: QueueName, body: Body)  // From before a send could have a delay.
  | receive(queue: QueueName, secret: Uuid)
  | delete(handle: Handle)
  | extend(handle: Handle, timeout: Timeout)
  | redrive(queue: QueueName)
  | pass_time
  | send_after(queue: QueueName, body: Body, delay: Delay)
  | release(handle: Handle, delay: Delay?)
  | set_backoff(queue: QueueName, backoff: Backoff)
  | remove(queue: QueueName)

fn ActionV1.upgraded(self) -> Action {
  claim if self is :send(queue, body) { result == :send(queue, body, 0s) }

  match self {
    :configure(queue, policy) => :configure(queue, policy)
    :send(queue, body) => :send(queue, body, 0s)
    :send_after(queue, body, delay) => :send(queue, body, delay)
    :receive(queue, secret) => :receive(queue, secret)
    :delete(handle) => :delete(handle)
    :extend(handle, timeout) => :extend(handle, timeout)
    :release(handle, delay) => :release(handle, delay)
    :set_backoff(queue, backoff) => :set_backoff(queue, backoff)
    :remove(queue) => :remove(queue)
    :redrive(queue) => :redrive(queue)
    :pass_time => :pass_time
  }
}
