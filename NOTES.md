# Notes

## Open questions about the spec
- **Should the time that the server is down count toward timeouts?** Here it does, and it's measured
  by the machine's date. So a date that's set forward while the server is down ends timeouts early,
  and an outage can use up a worker's last receive. If it didn't count, neither could happen, but
  messages would come back later after each restart.
- **Is a receiver still there once it has closed its sending side?** The server can't tell that from
  a disconnect. Here a `RECEIVE` with a wait may then get no reply even if the queue has a message,
  as with `nc -N`. Serving it would spend receives on workers that have gone.
- **Should workers be able to empty a full disk?** Here they can't, since a receive and a delete
  have to be saved. Someone has to make room first. The server could keep some in reserve instead.
- **May a late worker still use its handle?** The spec refuses a handle after a redelivery, and is
  silent about the time between the timeout and the redelivery. Here the handle still deletes and
  extends in that time, since nobody else has the message. It stops working when the message moves
  to another queue, so a late worker can't remove or hide a dead letter.
- **Who is an operator?** The spec has no sign-in, so there is none. Anyone who can connect can
  send, receive and change a queue's settings.
- **What limits a dead-letter queue?** It's an ordinary queue. A queue has a maximum number of
  receives only if it has a dead-letter queue, since otherwise a message would have nowhere to go.

## Rules that must always hold
1. A message that I sent is in exactly one queue until a worker deletes it.
2. Until my timeout passes, nobody else is given my message. After that, it comes back.
3. A handle deletes or extends a message only while it's the latest one for that message.
4. A message is received at most N times in a queue, and then it moves to the dead-letter queue.
5. Nobody who began waiting after me is served before me.
6. Whatever the server has confirmed is still true after a restart, a crash or a power failure.
7. For as long as a reply says that I have, counted from when it's written, nobody else is given my
   message.
8. I'm told `EMPTY` only if my queue had no visible message at some moment while I was asking.

## Other rules
- A message moves to the dead-letter queue when the timeout of its Nth receive passes. Until then its
  last worker can delete or extend it.
- A message keeps its id when it moves, and its count of receives starts again from 0.
- Messages are delivered in the order of their ids, so one that comes back goes ahead of newer ones.
- A new timeout applies from the next receive. A lower maximum at once moves the visible messages that
  have reached it, and the hidden ones when their timeouts pass.
- A dead-letter queue may have its own, and several queues may share one. A queue is never removed.
- A handle works on any connection. A worker that disconnects keeps its message until the timeout.
- A receive counts once it's saved, even if its reply never reaches the worker. So on a disk that's
  slower than a queue's timeout, a message can become a dead letter before anyone has worked on it.
- A waiting receiver that disconnects, or closes its sending side, loses its place. No place outlasts a
  shutdown.
- A receiver that leaves the line gets `EMPTY` if the server saw its queue empty at any time since it
  asked, even if messages have since come for those ahead of it.
- A change to the machine's date while the server runs doesn't affect timeouts, even after a restart,
  once the server has had a second to save it.
- If the date is set back while the server is down, timeouts end late, though no later than if they
  had started again.
- When memory is full, `SEND` and `QUEUE` are refused and the other requests go on. Connections take
  memory too, so a full server with very many of them may reset some.
- When the disk is full, every change is refused, including a receive, and `STATS` goes on counting
  a message as hidden after its timeout.
- A client may be silent for 15 minutes between requests, and has 60 seconds to send one.
