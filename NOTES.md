# Notes

## Open questions about the spec
- **May a late worker still use its handle?** The spec refuses a handle after a redelivery, and is
  silent about the time between the timeout and the redelivery. Here the handle still deletes and
  extends in that time, since nobody else has the message. It stops working when the message moves
  to another queue, so a late worker can't remove or hide a dead letter.
- **Who is an operator?** The spec has no sign-in, so there is none. Anyone who can connect can
  send, receive and change a queue's settings.
- **What limits a dead-letter queue?** It's an ordinary queue. A queue has a maximum number of
  receives only if it has a dead-letter queue, since otherwise a message would have nowhere to go.

## Rules that must always hold
1. A message that I sent is in exactly one queue until a worker deletes it.
2. Until my timeout passes, nobody else is given my message. After that, it comes back.
3. A handle deletes or extends a message only while it's the latest one for that message.
4. A message is received at most N times in a queue, and then it moves to the dead-letter queue.
5. Nobody who began waiting after me is served before me.
6. Whatever the server has confirmed is still true after a restart, a crash or a power failure.
