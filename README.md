# Visibility Timeout Queue

This is a message queue for services that hand work to each other over TCP. A producer sends a
message to a named queue, and a worker receives it, does the job and deletes it. Meanwhile the
message is hidden from other workers. If its worker crashes, the message comes back when its timeout
passes, so the job isn't lost.

A worker can also give a message back to be retried, and a producer can send one for later. A
message that's received too often can be set aside in a dead-letter queue. Every change is on disk
before it's confirmed.

## Send your first message
Build the server and start it. It keeps its queues in the folder `data`, which it creates. There's
no sign-in, so listen only where every client is trusted.

    stet build
    tmp/main --listen 127.0.0.1:7000 --data data

Once it says `listening`, save this as hello.py and run `python3 hello.py` in another terminal.

```python
import socket

server = socket.create_connection(("127.0.0.1", 7000)).makefile("rwb")

def ask(request):
    server.write(request.encode() + b"\n")
    server.flush()
    reply = server.readline().decode()
    print(reply, end="")
    return reply.split()

ask("QUEUE jobs 30000")    # Make a queue whose timeout is 30 seconds.
ask("SEND jobs 5\nhello")  # Send it a message of 5 bytes.
_, _, handle, _, _, size = ask("RECEIVE jobs")
print(server.read(int(size) + 1).decode(), end="")
ask(f"DELETE {handle}")    # The job is done.
```

It prints the server's replies, though your handle and time will differ:

    OK
    OK 1
    MESSAGE 1 1.1.7d444840-9dc0-41d2-b245-5ffdce74fad2 29996 1 5
    hello
    OK

The `MESSAGE` line gives the message's id, the handle that deletes it, the milliseconds that the
worker has left, how often it has been received, and its size. You can also type requests into
`nc 127.0.0.1 7000`.

## A worker that retries
Save this as worker.py, and run `python3 worker.py`. It sends itself three jobs, one of which always
fails, and works until you press Ctrl-C.

```python
import socket
import time

server = socket.create_connection(("127.0.0.1", 7000)).makefile("rwb")

def ask(request):
    while True:
        server.write(request.encode() + b"\n")
        server.flush()
        reply = server.readline().decode().split()
        if reply not in (["ERR", "unavailable"], ["ERR", "full"]):
            return reply
        time.sleep(0.5)  # Nothing was done, so it's safe to ask again.

def work(do_job):
    while True:
        reply = ask("RECEIVE jobs 20000")
        if reply == ["EMPTY"]:
            continue
        if reply[:1] != ["MESSAGE"]:
            raise ConnectionError(reply)
        _, _, handle, time_left, _, size = reply
        body = server.read(int(size) + 1)[:-1]
        if time_left == "0":
            continue
        try:
            do_job(body)
        except Exception:
            ask(f"RELEASE {handle}")    # It's retried after the back-off.
        except KeyboardInterrupt:
            ask(f"RELEASE {handle} 0")  # We're shutting down, so another worker may have it now.
            raise
        else:
            ask(f"DELETE {handle}")

def print_job(body):
    print(body.decode(), flush=True)
    if body == b"bad":
        raise ValueError("this job always fails")

# An operator and a producer would usually make these requests.
ask("QUEUE dead 60000")
ask("QUEUE jobs 30000 10 dead")  # After 10 receives, a job moves to the queue "dead".
ask("BACKOFF jobs 1000 60000")   # A retry waits for 1 second at first, and for 60 at most.
for job in ["bad", "wash", "paint"]:
    ask(f"SEND jobs {len(job)}\n{job}")

work(print_job)
```

It prints `bad`, `wash` and `paint`, and then `bad` again after waits of 1, 2, 4 and more seconds.

**Give a queue a maximum or a back-off, or a job that always fails will starve it.** Messages are
delivered oldest first, so one that's released with no delay goes straight back to the front. In a
queue with neither, and one such job ahead of five good ones, this worker ran it 14,114 times in
3 seconds and never ran the others.

`BACKOFF` sets two times, `first` and `longest`. The back-off is `first` after a message's first
receive in the queue. It doubles with each further receive, but never exceeds `longest`. It's only
for a `RELEASE` with no delay, so a message whose timeout passes comes back at once.

**How long a job stays alive.** With a maximum of N, a job that always fails waits through N − 1
back-offs, and its Nth release makes it a dead letter. So it lives for the sum of those back-offs,
plus the time that it spends with workers or waiting for one. Choose a sum that's longer than any
outage that the job should survive, with some to spare: a timeout, or a release for a shutdown, uses
up a receive and skips that back-off.

| `first` | `longest` | Maximum | Back-offs, in seconds | A failing job lives at least |
|-|-|-|-|-|
| 0 | 0 | any | none | no time at all |
| 1000 | 60000 | 5 | 1, 2, 4, 8 | 15 s |
| 1000 | 60000 | 10 | 1, 2, 4, 8, 16, 32, and 60 three times | 4 min 3 s |
| 1000 | 60000 | 66 | 1, 2, 4, 8, 16, 32, and 60 for the other 59 | 1 h 3 s |

## The protocol
A request is a line of words that ends in LF or CR LF. Times are in milliseconds. A body is exactly
`size` bytes of any kind, and a newline follows it.

| Request | Reply | What it does |
|-|-|-|
| `QUEUE name timeout [max_receives dead_letter_queue]` | `OK` | Creates a queue, or replaces its settings. Create its dead-letter queue first |
| `REMOVE queue` | `OK` | Removes a queue that's no longer in use |
| `BACKOFF queue first longest` | `OK` | Sets a queue's back-off. Both are delays, and `first` is at most `longest` |
| `BACKOFF queue` | `OK first longest` | Shows it. A queue begins with `0 0`, and `QUEUE` leaves it as it is |
| `SEND queue size [delay]`, and a body | `OK id` | Adds a message, with that delay or none |
| `RECEIVE queue [wait]` | `MESSAGE id handle time_left receives size` and a body, or `EMPTY` | Takes the oldest visible message, and waits up to `wait` for one |
| `DELETE handle` | `OK` | Removes the message |
| `EXTEND handle timeout` | `OK time_left` | Hides the message for at least `timeout` from now |
| `RELEASE handle [delay]` | `OK` | Gives the message back, with that delay or else the queue's back-off |
| `REDRIVE queue` | `OK count` | Moves the queue's visible dead letters back to the queues that they were sent to |
| `STATS queue` | `OK visible hidden timeout [max_receives dead_letter_queue]` | Shows a queue's counts and settings. Delayed messages count as hidden |
| `DELAYED queue` | `OK count next` | Shows how many messages are delayed, and the time until the soonest delay ends, rounded down. With none it's `OK 0 0` |

### Limits and errors
A name has 1 to 128 letters, digits, `-`, `_` and `.`. A body is at most 1 MiB, a timeout is from
1 ms to 365 days, a delay is from 0 to 365 days, and there can be 10,000 queues. Any request may get
`ERR` and one of these words:

| Word | Meaning |
|-|-|
| `stale_handle` | The message has been received again or released, or has moved to another queue |
| `no_message` | The message has been deleted, or never existed |
| `no_queue`, `no_dead_letter_queue` | No queue has that name |
| `in_use` | The queue can't be removed, since a message or another queue still needs it |
| `dead_letter_cycle` | The queue's dead letters would come back to it |
| `too_many_queues` | There are already 10,000 |
| `bad_request` | The request is malformed, or a value is out of range. The server closes the connection |
| `full`, `unavailable` | The server has no room, or can't serve now. Nothing was done, so try again later |
| `outcome_unknown` | The request may or may not have been saved, as when no reply comes. Repeating a `SEND` may add a second message |

### A worker's time
A timeout starts when the server takes the request, and saving that request uses up some of it.
`time_left` is what remains as the server writes the reply, rounded down, or 0 if nothing does.
**A worker should go by `time_left`,** and not by the timeout that it asked for or that `STATS`
shows. It keeps running while the reply is on its way or unread. **Don't start on a message that
came with 0,** since another worker may already have it. That receive still counts, and its handle
works until the message is received again, is released or moves.

A connection is closed once it has been silent for 15 minutes, but not until 15 minutes after every
`time_left` that was given on it has ended. So a worker needn't send anything during a long job.

### Releases and delays
A release ends the worker's time at once, and its handle is stale from then on. The receive still
counts, so a message that has had its queue's maximum goes straight to the dead-letter queue, and is
visible there whatever the delay. A dead letter that you've read and released is still one, and
`REDRIVE` takes it once it's visible.

A delay starts when the server takes the request, and goes on through restarts. Until it ends,
nobody holds the message, nobody is given it and nothing moves it. Then it's visible, in the order
of its id. A delay uses up no receive.

### Waiting for a message
`EMPTY` means that the queue had no visible message at some moment between the request and the
reply. Receivers stand in line, and one whose wait is over gives those ahead of it up to a second
more. A shutdown ends a wait too. If a receiver has to leave before the server has seen the queue
empty, it gets `ERR unavailable`. It has received nothing, and its connection stays open.

A receiver that waits must keep its sending side open. The server can't tell a closed one, as from
`nc -N`, from a disconnect, so it may send no reply. A `RECEIVE` with no wait has no such limit.

### Counts
`STATS` and `DELAYED` allow for every timeout and delay that had ended when they were asked. The one
exception is a full disk: for as long as it makes the server refuse changes, they still answer, but
may be out of date.

### Removing a queue
A queue is in use, and `REMOVE` gets `ERR in_use`, while any of these is so:
- It has a visible, held or delayed message.
- Another queue names it as its dead-letter queue. Remove that queue first, or change its settings.
- A message that was sent to it is a dead letter in another queue, so `REDRIVE` could bring it back.
  Receive and delete that message first.

Waiting receivers don't keep a queue in use. They get `ERR no_queue`, and their connections stay
open. A removed queue no longer counts toward the limit, and its name is like one that was never
made. `QUEUE` then makes a new queue, with only the settings given and a back-off of `0 0`. A
receiver that hasn't been told by then may go on waiting in the new one. Message ids go on counting.

### Pauses
The server can pause, as it does when it saves gigabytes or its process is frozen. A `DELETE`,
`EXTEND` or `RELEASE` that reaches it with **250 ms or more of `time_left` to spare** works, however
long the server then takes to read it, and nobody else gets the message meanwhile. That's for an
open connection with no earlier request unanswered. After a pause, timeouts and delays may end late,
by at most the pauses that they ran through plus a second. They never end early, and the time that
the server is down still counts.

## Running a server
**Memory.** The messages are kept in memory as well as on disk. The environment variable
`STET_MEMORY` limits that, as in `STET_MEMORY=2G`. If the saved data doesn't leave room to serve
anyone, the server exits with 1 before it listens, and leaves the data whole. One that's full but
can be emptied still starts.

**The disk.** A full disk refuses every change until someone makes room on it. That includes
receives, releases, deletes and removals, so workers can't make the room.

**Stopping and upgrading.** Stop the server with SIGTERM before you upgrade it, since a new build
won't start on the log that a crash left. A shutdown writes all the messages to disk, which can take
minutes for gigabytes, so **don't let a service manager kill it meanwhile.** If it can't save, as on
a full disk, it says so and exits with 1. Nothing is lost, but make room, start the same build and
stop it again before you upgrade.

| Exit code | Meaning |
|-|-|
| 0 | The server stopped and saved its data, which a newer build can open |
| 1 | It couldn't listen, its data didn't fit in memory, it couldn't save as it stopped, or it failed in a way that has no other code |
| 2 | An option was wrong, or the data has a log that another build left in a crash |
| 3 | Another server is using the data |
| 4 | The data is damaged |
| 101 | A bug or a failed check stopped the server |
| 102 | It ran out of memory |

## What's proved and what's tested
The proofs cover the queue's rules: what a request does once it has been read and its turn has come.
They take the server's clock on trust. They don't cover the network, the disk or memory, so a
request that the rules accept can still get `ERR full`, `ERR unavailable` or `ERR outcome_unknown`.

These rules are **proved** (`execute` in src/commands.stet, and src/effects.stet):
- **Messages.** Each is in exactly one queue. Only a send adds one, only a delete removes it, and
  its body never changes.
- **Sends.** A send to a queue that exists is accepted, and hides the message for just its delay.
- **Delays.** Until its delay ends, nobody is given a message and nothing moves or changes it. Then
  it's visible.
- **Receives.** A receive succeeds exactly when its queue has a visible message, and gets the
  oldest. For the queue's whole timeout, nobody else is given that message and nothing moves it,
  unless it's released. When its time is up, it's visible again.
- **Handles.** A handle deletes, extends or releases its own message and no other. It works until
  that message is received again, released, moved or deleted, and never after that.
- **Extensions.** An extension hides the message for as long as was asked, or for the time that it
  had left if that's longer.
- **Releases.** A released message's receive still counts. If it has a receive left, it's hidden for
  just the delay given, or else for the queue's back-off, doubled as above. A queue's back-off only
  changes when it's set.
- **Dead letters.** A message is received at most N times during one stay in a queue. Once it has
  had them all, it moves when it's released or its timeout or delay ends, and is visible at once in
  the dead-letter queue. The only other move is a redrive, which takes each of a queue's visible
  dead letters back to where it was sent.
- **Removals.** A removal succeeds exactly when its queue exists and isn't in use. It changes no
  message and no other queue. The name then has no queue until `QUEUE` makes one, which has just the
  settings given, no back-off, and none of the old queue's messages.
- **Refusals.** A request that these rules refuse changes nothing.
- **No crashes.** These rules never stop the server, unless a counter runs out. That takes at least
  2^48 messages, receives or queues.

These are **proved** too:
- **Counts.** `STATS` and `DELAYED` are right as of the last change that the server made, and it can
  tell exactly whether a timeout or delay has ended since. That it then brings them up to date
  before it replies is only tested.
- **Time left.** The rules give the exact end of a timeout or delay. The sum that turns it into
  `time_left` or `next` never gives too much, and is short by less than a millisecond. That a reply
  does that sum with the right times is only tested.
- **Polls.** The shortcut that answers a poll without using the disk never misses a message.
- **Snapshots.** A snapshot, which is a saved copy of the state, holds all the queues, back-offs,
  messages, handles, delays and counts, and restoring it gives them back unchanged
  (src/snapshot.stet). Writing it to disk and reading it back are only tested.

A restore also **checks at run time** that each message and back-off has its queue, that no message
is there twice, and that each visible one has a receive left. The server stops if not.

The rest is **only tested**:
- That what was confirmed is still there after a restart or a crash, and that another build can open
  the data after an exit with 0.
- That waiting receivers are served in order and woken promptly, and when they're told `EMPTY`,
  `ERR no_queue` or `ERR unavailable`.
- The clock, and how it carries on after a restart, a pause or a jump of the date. So it's only
  tested that a request that's in time survives a pause.
- When a silent connection is closed.
- Reading requests and writing replies, which error a refusal gets, and a redrive's count.
- Whether a `QUEUE` is accepted, which includes the limit of 10,000 and cycles of dead letters.
- That each request finishes, what happens when memory is full or too small, and that a removed
  queue frees its memory.

The tests compare the rules and the lines of receivers with simple models, on random steps. They
race clients that receive, extend, release, delete, redrive and remove queues, through simulated
crashes, power failures and a failing disk. They check times and `EMPTY` in random crowds on a slow
disk, timely requests in random pauses, and random silences, shutdowns and monitors. These scripts
try the built server:
- test/run.stet fills its memory, kills it and gets every message back.
- test/delays.stet releases every message of a full server, and times `DELAYED` with 500,000.
- test/removals.stet removes queues from a full server, and checks its room after 80,000 have come
  and gone.
- test/counts.stet asks for counts as soon as it's back from a crash.
- test/memory.stet finds the lowest limit at which a full server starts, and empties it there.
- test/pauses.stet freezes it, with a worker's request behind those of a crowd.
- slow/extensions.stet, which is run by hand, keeps extending through snapshots of gigabytes.

## How it's built
- **main.stet** starts the server. **lifecycle.stet** checks its memory and sets its clock before it
  listens, and saves its data afterwards.
- **talk.stet** handles a connection, and **protocol.stet** has the requests and replies.
- **waiting.stet** keeps receivers in line and tells them of a removal. **watcher.stet** wakes them
  for a message, ends timeouts and delays, and saves pauses and jumps of the date.
- **engine.stet** saves and runs the **commands.stet**, and **queries.stet** asks it about the
  queues. **old_commands.stet** reads the logs of earlier builds.
- **clock.stet** keeps the server's time. **pacer.stet** lets it go on once **inbox.stet** says that
  the server has read its requests.
- **broker.stet** has the rules, over **messages.stet**, **queues.stet** and **queue_policy.stet**.
  Its parts are **effects.stet**, which says what each change has to do, and **snapshot.stet**.
- **store.stet** keeps the messages in step with their **index.stet**, which has the delayed ones
  in a **delay_index.stet**.

Receivers that wait take turns, so one queue serves them at about one message for each disk sync.
While they do, a receiver that won't wait is in that line too. Other requests share their syncs.

The simulated tests share their helpers in src/client.tests, and the scripts share theirs in
test/harness.stet. `stet test --scripts` runs both, and `stet prove` checks the proofs.
