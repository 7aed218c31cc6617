# Reviews

## 2027-01-07, at edd2747
One small bug. I saw no panic, no message lost in a crash, and none held by two workers at once.

### Bug: the first `STATS` or `DELAYED` after a crash can ignore the time that the server was down
On an empty data folder and a healthy disk:
1. Send `QUEUE dead 60000`, `QUEUE jobs 1000 1 dead` and `QUEUE big 60000`.
2. Send 10 messages of 1 MiB to `big`, and one message to `jobs`. Then `RECEIVE jobs`.
3. `kill -9` the server, wait 2 s and start it. As soon as it prints `listening`, ask `STATS dead`.

**The right answer** is `OK 1 0 60000`. The message's last timeout passed a second before the start,
and NOTES.md says that downtime counts and that the message then moves. It allows late counts only
on a full disk.

**The program said** `OK 0 0 60000`, in 10 of 10 tries. Likewise, with 50 MiB of data, `DELAYED`
said `OK 1 0` of a delay that had ended, and the right answer is `OK 0 0`. In a larger run, `STATS`
counted 27,111 messages as hidden whose delays had all ended.

It's brief, and no message is harmed: the next request got the right answer. I didn't see it with
3 MiB of data or less, after SIGTERM, or when asking half a second later. It would mislead a monitor
or a script that reconnects at once and asks once.

### Gaps for the owner to decide
I tried each of these. All but the last two are named in README.md or NOTES.md.
- **A job that takes over 15 minutes loses its connection.** With a timeout of an hour, a `DELETE`
  after 15 silent minutes got no reply, and the message stayed held, to be run again. README.md's
  worker sends nothing during a job and doesn't check that reply, and only NOTES.md gives the limit.
- **On a slow disk, a message can become a dead letter with no work done.** With syncs of 300 ms,
  `QUEUE f 100 2 dead` gave both receives a `time_left` of 0, and the message moved.
- **On that disk, most of a crowd of waiting receivers are refused.** Of 200 that asked
  `RECEIVE q 1000` of a queue with 201 messages, 193 got `ERR unavailable`. README.md's worker stops
  on that reply.
- **A full disk refuses receives, deletes and removals,** so workers can't make room. The server
  recovered by itself once there was some.
- **A date that's set forward while the server is down ends timeouts early.** A second worker got a
  held message at once. I tried this one in a simulation.
- **A waiting receiver that closes its sending side gets no reply,** in 50 of 50 tries, though the
  queue had messages. None was lost.
- **An empty queue can't be removed while one of its messages is a dead letter.** That's the open
  question in NOTES.md.
- **A receiver that has hung up can still use up a receive,** if it had sent 900 KB behind its
  `RECEIVE`. The message was hidden for its timeout, and the next in line got `EMPTY`.
- **Tampering with the data can lose confirmed messages.** A crash's log that was cut in the middle
  opened with 100 of 200, and logged only that 41 bytes were dropped. When the folder was swapped
  for a copy while in use, one more `SEND` was confirmed into the old folder before the server began
  to refuse. A cut snapshot, a changed byte and a missing log all stopped the start, as they should.

### Tried with no fault found
- The edges of each number, name and handle, and bodies from 0 to 1 MiB that look like requests,
  through kills and shutdowns. A million requests on one connection, and a wait of 15 minutes.
- 500 waiters with hang-ups among them, polls and short waits behind a long one, and waking by a
  timeout, delay, release, dead letter, redrive and lower maximum.
- 400 removals under waiters, half with the name made again at once, and 200 waiters on a slow disk.
- 27,000 messages with 12 workers, redrives and removals, through 31 kills and shutdowns.
- Full servers of 32 to 128 MB, with mixed sizes of body and up to 10,000 queues: receiving,
  extending, releasing, redriving and restarting. 200 senders of 1 MiB at once, and 600 that stall.
- A data folder reached through a link, and a second server on the same folder.

## 2027-01-07, second review, at 4822ef0
Two bugs. I looked where the first review didn't: large backlogs, upgrades, disk errors on the built
server, and thousands of connections. I saw no panic and no lost message.

### Bug: with a large backlog, a `DELETE` or `EXTEND` that comes in time is refused
On an empty data folder and a healthy disk, with no `STET_MEMORY`:
1. Send `QUEUE dead 60000`, `QUEUE jobs 2000 1 dead` and `QUEUE big 60000`.
2. Have 10 workers each repeat this: send a message to `jobs`, `RECEIVE jobs`, sleep for half of
   `time_left`, and `DELETE` it.
3. Meanwhile, send 2,000,000 messages of 1,000 bytes to `big`, over 50 connections.

**The right answer** is `OK` to every `DELETE`, since each reaches the server with a second to
spare. SPEC.md gives a worker a fair chance to finish, README.md tells it to go by `time_left`, and
NOTES.md says that the last worker can delete or extend its message until the timeout passes.

**The program** answered nothing for 3.5 s, and then gave all 10 workers `ERR stale_handle`. Their
finished jobs were dead letters, for a `REDRIVE` to run again. I saw the same with 3,000 messages of
1 MiB (in 2 of 3 runs, with pauses of 5 s), but not with 1,500, or once the backlog had stopped
growing. A longer timeout only helps a worker that has more time left than the pause lasts.

This way shows it every time, once `big` has 2,000,000 empty messages:
1. Send a message to `jobs`, and receive it with handle H.
2. With 450 ms left, send `QUEUE big 60000 5 dead` on another connection, with a new maximum each
   time. That takes about a second.
3. With 400 ms left, send `DELETE H` or `EXTEND H 2000`. It got `ERR stale_handle` in 13 of 13
   tries. Without step 2, the `DELETE` gets `OK`.

**A second worker can get the job too,** even in a queue with no maximum. If one sends `RECEIVE`
between steps 2 and 3, it should get `EMPTY` and the `EXTEND` should work. In 5 of 5 tries it got
the message, while the first worker was still busy, and the `EXTEND` was refused.

### Bug: on a slow disk, `STATS` can miss a timeout that has passed, with no crash
With syncs of 300 ms:
1. Send `QUEUE dead 60000`, `QUEUE jobs 1000 1 dead` and `QUEUE other 1000`.
2. Send a message to `jobs`, and receive it.
3. 50 ms before its `time_left` ends, send a message to `other` on another connection.
4. 150 ms after it ends, ask `STATS dead`.

**The right answer** is `OK 1 0 60000`, which it gives without step 3. README.md allows late counts
only on a full disk and after a crash.

**The program said** `OK 0 0 60000`, or one too few on a repeat, in 8 of 8 tries. It's as small as
the first review's bug, and the next request was right. A fix for crashes alone would leave it.

### Gaps for the owner to decide
- **One job that always fails can starve a queue.** With `QUEUE jobs 30000`, so no maximum and no
  back-off, README.md's worker ran such a job 25,445 times in 5 s, and none of the five behind it.
  NOTES.md says that a message that comes back goes first, but nothing warns of this.
- **With gigabytes of messages, SIGTERM may not be enough for an upgrade.** With 3,000 to 5,000
  messages of 1 MiB, 4 of 5 shutdowns gave up on their snapshot after 20 s. They logged that, but
  exited with 0, and another build then refused to start. The old build still had every message.
- **A server whose data doesn't fit in `STET_MEMORY` says `listening`, and then doesn't answer.** I
  filled one at 64M and started it at 40M. `STATS` and `RECEIVE` each got nothing in 20 s. Its data
  was whole at 64M again, and at 48M it could be emptied.
- **A large enough crowd is refused on a quick disk too.** Of 12,000 that asked `RECEIVE q 1000` of
  a queue with enough for all, 5,482 got `ERR unavailable`. All of 5,000 were served.

### Tried with no fault found
- Upgrades from three earlier builds, back to the first, with held messages, dead letters and a body
  of 1 MiB. After a kill, the new build refuses the log, as README.md says. An old build refuses
  data from after a removal, and leaves it whole.
- Ten patterns of failing writes, syncs and reads under 8 clients, each followed by a kill. No
  refused send was stored, and no confirmed one was lost or doubled.
- Full servers of 16 to 128 MB: restarts just after the number of messages passed a power of two,
  and room coming back when only scattered messages remain.
- On a full server, 600 receivers of 1 MiB that don't read, and 1,000 that wait.
- The order of 12,000 waiters, and 10,000 queues that each have a message, which about doubles the
  time of a lone client's request.
- Kills and restarts with 4,000,000 messages, and with 3,000 MiB.
- Bodies that look like HTTP or TLS, odd spaces in a request, 5,000 sends before a half-close,
  300,000 unknown names, and one data folder inside another.
