# Reviews

## 2027-01-07, at edd2747
One small bug. I saw no panic, no message lost in a crash, and none held by two workers at once.

### Bug: the first `STATS` or `DELAYED` after a crash can ignore the time that the server was down
On an empty data folder and a healthy disk:
1. Send `QUEUE dead 60000`, `QUEUE jobs 1000 1 dead` and `QUEUE big 60000`.
2. Send 10 messages of 1 MiB to `big`, and one message to `jobs`. Then `RECEIVE jobs`.
3. `kill -9` the server, wait 2 s and start it. As soon as it prints `listening`, ask `STATS dead`.

**The right answer** is `OK 1 0 60000`. The message's last timeout passed a second before the start,
and NOTES.md says that downtime counts and that the message then moves. It allows late counts only
on a full disk.

**The program said** `OK 0 0 60000`, in 10 of 10 tries. Likewise, with 50 MiB of data, `DELAYED`
said `OK 1 0` of a delay that had ended, and the right answer is `OK 0 0`. In a larger run, `STATS`
counted 27,111 messages as hidden whose delays had all ended.

It's brief, and no message is harmed: the next request got the right answer. I didn't see it with
3 MiB of data or less, after SIGTERM, or when asking half a second later. It would mislead a monitor
or a script that reconnects at once and asks once.

### Gaps for the owner to decide
I tried each of these. All but the last two are named in README.md or NOTES.md.
- **A job that takes over 15 minutes loses its connection.** With a timeout of an hour, a `DELETE`
  after 15 silent minutes got no reply, and the message stayed held, to be run again. README.md's
  worker sends nothing during a job and doesn't check that reply, and only NOTES.md gives the limit.
- **On a slow disk, a message can become a dead letter with no work done.** With syncs of 300 ms,
  `QUEUE f 100 2 dead` gave both receives a `time_left` of 0, and the message moved.
- **On that disk, most of a crowd of waiting receivers are refused.** Of 200 that asked
  `RECEIVE q 1000` of a queue with 201 messages, 193 got `ERR unavailable`. README.md's worker stops
  on that reply.
- **A full disk refuses receives, deletes and removals,** so workers can't make room. The server
  recovered by itself once there was some.
- **A date that's set forward while the server is down ends timeouts early.** A second worker got a
  held message at once. I tried this one in a simulation.
- **A waiting receiver that closes its sending side gets no reply,** in 50 of 50 tries, though the
  queue had messages. None was lost.
- **An empty queue can't be removed while one of its messages is a dead letter.** That's the open
  question in NOTES.md.
- **A receiver that has hung up can still use up a receive,** if it had sent 900 KB behind its
  `RECEIVE`. The message was hidden for its timeout, and the next in line got `EMPTY`.
- **Tampering with the data can lose confirmed messages.** A crash's log that was cut in the middle
  opened with 100 of 200, and logged only that 41 bytes were dropped. When the folder was swapped
  for a copy while in use, one more `SEND` was confirmed into the old folder before the server began
  to refuse. A cut snapshot, a changed byte and a missing log all stopped the start, as they should.

### Tried with no fault found
- The edges of each number, name and handle, and bodies from 0 to 1 MiB that look like requests,
  through kills and shutdowns. A million requests on one connection, and a wait of 15 minutes.
- 500 waiters with hang-ups among them, polls and short waits behind a long one, and waking by a
  timeout, delay, release, dead letter, redrive and lower maximum.
- 400 removals under waiters, half with the name made again at once, and 200 waiters on a slow disk.
- 27,000 messages with 12 workers, redrives and removals, through 31 kills and shutdowns.
- Full servers of 32 to 128 MB, with mixed sizes of body and up to 10,000 queues: receiving,
  extending, releasing, redriving and restarting. 200 senders of 1 MiB at once, and 600 that stall.
- A data folder reached through a link, and a second server on the same folder.
