# Notes

## Open questions about the spec
- Should a start keep more than 1 MiB of memory in hand? After a crash, at the very lowest limit
  that it accepts, the unoptimized build that `stet test --scripts` uses resets its first connection
  in about one start in 30, and test/memory.stet then fails. The start's snapshot leaves some
  850 KiB counted against the limit. It hasn't been seen in the optimized build. A larger
  `worker_room` in src/lifecycle.stet should mend it, but would refuse some data that opens today.

## Rules that must always hold
1. A message that I sent is in exactly one queue until a worker deletes it.
2. Unless I release it, nobody else is given my message before my timeout passes, nor in the time
   that a reply says I have, counted from when it's written. After the timeout, it comes back.
3. A handle deletes, extends or releases a message only while it's the latest one for that message,
   and never works again once it has released it.
4. A message is received at most N times in a queue, however often it's released, and then it moves
   to the dead-letter queue.
5. Nobody who began waiting after me is served before me.
6. Whatever the server has confirmed is still true after a restart, a crash or a power failure.
7. I'm told `EMPTY` only if my queue had no visible message at some moment while I was asking.
8. Nobody is given a delayed message before its delay ends, even after a crash. After that, it's
   visible.
9. A queue that I've removed stays gone until someone makes it again, and then it starts afresh.
10. If I delete, extend or release in time, a pause of the server doesn't cost me my message.
11. After an exit with 0, a newer build can open my data.
12. Unless the disk is full, counts are never out of date.

## Other rules
- A message keeps its id when it moves, and its count of receives starts again from 0. So its
  back-off starts again too, by the settings of the queue that it's now in.
- A new timeout applies from the next receive. A lower maximum at once moves the visible messages
  that have reached it, and the hidden ones when their timeouts or delays end.
- A dead-letter queue is an ordinary queue. It may have its own, and several queues may share one.
- A handle works on any connection. A worker that disconnects keeps its message until the timeout.
- A receive counts once it's saved, even if its reply never reaches the worker. So on a disk that's
  slower than a queue's timeout, a message can become a dead letter before anyone has worked on it.
- A client has 60 seconds to send a request. A send's delay starts once its whole body has arrived.
- The silence that a `time_left` allows stands even once its message is deleted or released.
- A change to the machine's date while the server runs doesn't affect timeouts or delays, even after
  a restart, once the server has had a second to save it.
- The time that the server is down is measured by the machine's date, and can use up a worker's last
  receive. If the date is set forward meanwhile, timeouts and delays end early, and rules 2 and 8 go
  by that date. If it's set back, they end late, though no later than if they had started again.
- A pause that makes one timeout late holds up every timeout and delay, in all queues, and `next`
  stands still with them. A crowd of requests that takes the server long to read counts as a pause.
- For rule 10, a connection is open once the server has accepted it. A slow sync alone isn't a
  pause, so it still uses up the time of a receive or an extension.
- When memory is full, `SEND` and `QUEUE` are refused and the other requests go on. Connections take
  memory too, so a full server with very many of them may reset some.
- The server starts if its data takes up to 15/16 of `STET_MEMORY`, less 1 MiB. Within a few MiB of
  that, it may reset a connection while it saves a snapshot.
- On a full disk, `STATS` goes on counting a message as hidden after its timeout or delay, and
  `DELAYED` goes on counting it too, with 0 for the time. Once there's room, that and the refusal of
  changes can last for up to ten times as long as a start takes.
- If the disk fails in another way, `STATS` and `DELAYED` get `ERR unavailable` rather than count
  wrongly. So they do if a full disk only says so when it's synced.
- A SIGTERM while the data is still loading ends the server as a kill does, and never with 0.
