# Notes

## Open questions about the spec
None.

## Rules that must always hold
1. A message that I sent is in exactly one queue until a worker deletes it.
2. Until my timeout passes or I release it, nobody else is given my message. After the timeout, it
   comes back.
3. A handle deletes, extends or releases a message only while it's the latest one for that message.
4. A message is received at most N times in a queue, however often it's released, and then it moves
   to the dead-letter queue.
5. Nobody who began waiting after me is served before me.
6. Whatever the server has confirmed is still true after a restart, a crash or a power failure.
7. For as long as a reply says that I have, counted from when it's written, nobody else is given my
   message, unless I release it.
8. I'm told `EMPTY` only if my queue had no visible message at some moment while I was asking.
9. Nobody is given a delayed message before its delay ends, even after a crash. After that, it's
   visible.
10. Once I've released a message, my handle never works again.
11. Once my removal of a queue is confirmed, it stays gone, even after a crash, until someone makes
    it again.
12. A queue that I make under a removed one's name starts afresh.
13. If I delete, extend or release in time, a pause of the server doesn't cost me my message.
14. After an exit with 0, a newer build can open my data.
15. Unless the disk is full, counts are never out of date.

## Other rules
- A message moves to the dead-letter queue when the timeout of its Nth receive passes, or when its
  last worker releases it. Until then that worker can delete or extend it.
- A message keeps its id when it moves, and its count of receives starts again from 0. So its
  back-off starts again too, by the settings of the queue that it's now in.
- Messages are delivered in the order of their ids, so one that comes back goes ahead of newer ones.
- A new timeout applies from the next receive. A lower maximum at once moves the visible messages
  that have reached it, and the hidden ones when their timeouts or delays end.
- A dead-letter queue is an ordinary queue. It may have its own, and several queues may share one.
- A queue is in use, and can't be removed, while it has a message, while another queue names it for
  dead letters, or while a message that was sent to it is a dead letter in any other queue.
- A receiver that's waiting when its queue is removed gets `ERR no_queue`. If the name is made again
  before it's told, it either gets that or goes on waiting in the new queue, with its place in line.
- A queue has a maximum of receives only with a dead-letter queue, since otherwise a message would
  have nowhere to go.
- There's no sign-in. Anyone who can connect can send, receive and change a queue's settings,
  and can remove a queue that's not in use.
- A timed-out handle still deletes, extends and releases, until its message is received again, is
  released or moves to another queue.
- A handle works on any connection. A worker that disconnects keeps its message until the timeout.
- A receive counts once it's saved, even if its reply never reaches the worker. So on a disk that's
  slower than a queue's timeout, a message can become a dead letter before anyone has worked on it.
- A receiver that waits must keep its sending side open, or it loses its place as if it had
  disconnected, and may get no reply. One with no wait needn't. No place outlasts a shutdown.
- A receiver that leaves the line gets `EMPTY` if the server has seen its queue empty since it
  asked, even if messages have since come for those ahead of it.
- A change to the machine's date while the server runs doesn't affect timeouts, even after a
  restart, once the server has had a second to save it.
- The time that the server is down counts toward timeouts, so an outage can use up a worker's last
  receive. It's measured by the machine's date, so a date that's set forward while the server is
  down ends timeouts early, and rules 2 and 7 go by that date.
- If the date is set back while the server is down, timeouts end late, though no later than if they
  had started again.
- A pause that makes one timeout late holds up every timeout and delay, in all queues, and `next`
  stands still with them. A crowd of requests that takes the server long to read counts as a pause.
- For rule 13, a connection is open once the server has accepted it. A slow sync alone isn't a
  pause, so it still uses up the time of a receive or an extension.
- A delay goes through restarts and changes of the date as a timeout does, so rule 9 goes by that
  date too. A send's delay starts once its whole body has arrived.
- When memory is full, `SEND` and `QUEUE` are refused and the other requests go on, including
  `RELEASE`, `BACKOFF` and `REMOVE`. Connections take memory too, so a full server with very many of
  them may reset some.
- The server starts if its data takes up to 15/16 of `STET_MEMORY`, less 1 MiB. Within a few MiB of
  that, it may reset a connection while it saves a snapshot.
- A full disk refuses every change, including a receive, a release, a delete and a removal, until
  someone makes room. Meanwhile `STATS` goes on counting a message as hidden after its timeout or
  delay, and `DELAYED` goes on counting it too, with 0 for the time. Once there's room, that can
  last for up to ten times as long as a start takes.
- If the disk fails in another way, `STATS` and `DELAYED` get `ERR unavailable` rather than count
  wrongly. So they do if a full disk only says so when it's synced.
- A SIGTERM while the data is still loading ends the server as a kill does, and never with 0.
- A client has 60 seconds to send a request. The silence that a `time_left` allows stands even once
  its message is deleted or released, and a later, shorter one doesn't take it back.
