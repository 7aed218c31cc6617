# Notes

## Open questions about the spec
- **May a late worker still use its handle?** The spec refuses a handle after a redelivery, and is
  silent about the time between the timeout and the redelivery. Here the handle still deletes and
  extends in that time, since nobody else has the message. It stops working when the message moves
  to another queue, so a late worker can't remove or hide a dead letter.
- **Who is an operator?** The spec has no sign-in, so there is none. Anyone who can connect can
  send, receive and change a queue's settings.
- **What limits a dead-letter queue?** It's an ordinary queue. A queue has a maximum number of
  receives only if it has a dead-letter queue, since otherwise a message would have nowhere to go.

## Rules that must always hold
1. A message that I sent is in exactly one queue until a worker deletes it.
2. Until my timeout passes, nobody else is given my message. After that, it comes back.
3. A handle deletes or extends a message only while it's the latest one for that message.
4. A message is received at most N times in a queue, and then it moves to the dead-letter queue.
5. Nobody who began waiting after me is served before me.
6. Whatever the server has confirmed is still true after a restart, a crash or a power failure.

## Other rules
- A message moves to the dead-letter queue when the timeout of its Nth receive passes. Until then its
  last worker can delete or extend it.
- A message keeps its id when it moves, and its count of receives starts again from 0.
- Messages are delivered in the order of their ids, so one that comes back goes ahead of newer ones.
- A new timeout applies from the next receive. A lower maximum at once moves the visible messages that
  have reached it, and the hidden ones when their timeouts pass.
- A dead-letter queue may have its own, and several queues may share one. A queue is never removed.
- A handle works on any connection. A worker that disconnects keeps its message until the timeout.
- A receive counts once it's saved, even if its reply never reaches the worker.
- A waiting receiver that disconnects, or closes its sending side, loses its place. A shutdown answers
  waiting receivers with `EMPTY`, and their places don't outlast it.
- A receiver whose wait is over gives those ahead of it at most a second more. So behind a long line,
  it may get `EMPTY` though the queue has messages.
- A change to the machine's date while the server runs doesn't affect timeouts, even after a restart,
  once the server has had a second to save it.
- The time that the server is down counts toward timeouts, and is measured by the date. If that was
  set forward meanwhile, they end early. If it was set back, they end late, though never by more
  than starting them again would.
- When memory is full, `SEND` and `QUEUE` are refused and the other requests go on. When the disk is
  full, every change is refused, including a receive.
- A client may be silent for 15 minutes between requests, and has 60 seconds to send one.
