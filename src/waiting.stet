// Receivers wait in line for a queue, and only the first in line may ask the engine for a message.
//
// The messages belong to the engine, so a line can't count them. A receiver knows that its queue
// has been empty once a try that began after it arrived has found nothing. It takes the queue to be
// empty still if that try also began after the last `nudge`.
//
// Likewise, a try that finds no queue answers for everyone who arrived before it began. So a line
// of any length hears of a removal after one wait for the disk.
import error
import tasks
import uuid
import server/listener
import server/waiters { Waiters }
import ./commands { Answer }
import ./engine
import ./queue_policy { QueueName }
import ./refusal { Refusal }

pub shared port Lines = Lobby {
  nudge,
  arrive,
  leave,
  begin_try,
  end_try,
  has_been_empty,
  has_been_missing,
  is_first,
  answer_waiter,
}

// Tries are numbered from 1 as they begin.
pub type TryId = distinct Int

// The tries of a queue since its last nudge.
data Tries {
  first: TryId,
  needed: TryId,  // The latest receiver to arrive needs the answer of this one or a later one.
}

pub type Finding = empty | no_queue | other

// What's known of a queue while it has receivers. None of it would do for a later one.
data Line {
  receivers: Set<tasks.UnitId> = Set(),
  tries: Tries? = none,
  last_empty: TryId? = none,    // The latest try that found no message.
  last_missing: TryId? = none,  // The latest that found no queue.
}

pub type Lobby {
  waiters: Waiters = Waiters.new(),
  lines: Map<QueueName, Line> = Map(),
  next_try: TryId = TryId(1),
}

pub fn new() -> Lobby { Lobby {} }

// Has the first in line try the queue, since it may have a message or be gone.
pub fn Lobby.nudge(edit self, queue: QueueName) {
  edit line = @lines.get(queue) else return
  line.tries = none
  @waiters.wake(queue, 1)
}

// Returns the first try whose answer will do for a new receiver. An earlier one may have missed a
// message that the watcher hasn't seen yet, but it still does for those who came before it.
pub fn Lobby.arrive(edit self, queue: QueueName, session: tasks.UnitId) -> TryId {
  edit line = @lines.get_or_insert(queue, Line {})
  line.receivers.add(session)
  if edit line.tries is some(tries) { tries.needed = @next_try }
  @waiters.wake(queue, 1)
  @next_try
}

// A line ends with its last receiver, so that queues that come and go leave nothing here.
pub fn Lobby.leave(edit self, queue: QueueName, session: tasks.UnitId) {
  edit line = @lines.get(queue) else return
  line.receivers.swap_remove(session)
  if line.receivers.is_empty() { @lines.swap_remove(queue) }
}

pub fn Lobby.begin_try(edit self, queue: QueueName) -> TryId {
  id = @next_try
  @next_try = TryId(Int(id) + 1)
  edit line = @lines[queue]
  if line.tries is none { line.tries = Tries { first: id, needed: id } }
  id
}

pub fn Lobby.end_try(edit self, queue: QueueName, id: TryId, found: Finding) {
  if found is :no_queue and not @has_been_missing(queue, since: id) {
    @lines[queue].last_missing = id
  }

  if found is not :empty { return @nudge(queue) }
  if not @has_been_empty(queue, since: id) { @lines[queue].last_empty = id }
}

pub fn Lobby.has_been_empty(self, queue: QueueName, since: TryId) -> Bool {
  @lines.get(queue)?.last_empty is some(id) and id >= since
}

pub fn Lobby.has_been_missing(self, queue: QueueName, since: TryId) -> Bool {
  @lines.get(queue)?.last_missing is some(id) and id >= since
}

// A nudge that came during a try still stands, since the try may have missed its message.
fn Lobby.is_still_empty(self, queue: QueueName, since: TryId) -> Bool {
  @lines.get(queue)?.tries is some(tries) and @has_been_empty(queue, max(since, tries.first))
}

pub fn Lobby.is_first(self, queue: QueueName, session: tasks.UnitId) -> Bool {
  @waiters.first(queue) == session
}

// Only one waiter has a turn at a time, so that the first in line gets the first message.
pub fn Lobby.answer_waiter(
  edit self,
  queue: QueueName,
  needed: TryId,
  query: waiters.Query,
) -> waiters.Reply {
  // The first in line also tries for those behind it.
  is_first = @is_first(queue, tasks.current_unit())
  since = if is_first and @lines.get(queue)?.tries is some(tries) { tries.needed } else { needed }
  turns: Size = if @is_still_empty(queue, since) { 0 } else { 1 }
  @waiters.answer(query, _ => turns)
}

// `wait_in_queue` can't pass a failure on, so a try returns one of these.
type Outcome = answered(Answer) | refused(Refusal) | failed(error.Error)

// The receiver leaves the lobby however its request ends.
unique type Visit { queue: QueueName, session: tasks.UnitId } cleanup Lines.leave(queue, session)

// Receives a message, after those who are already waiting. If none has come after `patience`, or
// the server is stopping, it fails with `Refusal.empty` if the queue is known to have been empty
// meanwhile, and otherwise with `Refusal.unavailable`. If the queue is removed, it fails with
// `Refusal.no_queue`.
pub fn receive(
  edit connection: listener.Connection,
  queue: QueueName,
  patience: Duration,
) -> Answer {
  visit = Visit { queue, session: tasks.current_unit() }
  needed = Lines.arrive(queue, visit.session)
  outcome = waiters.wait_in_queue(
    edit connection,
    [queue],
    patience,
    waiters.WaitOptions {},
    query => Lines.answer_waiter(queue, needed, query),
    _ => take_turn(queue, needed, will_wait: patience > 0s),
  ) else {
    if Lines.has_been_missing(queue, since: needed) { fail Refusal.no_queue }
    fail if Lines.has_been_empty(queue, since: needed) {
      Refusal.empty
    } else {
      Refusal.unavailable
    }
  }

  match take outcome {
    :answered(answer) => answer
    :refused(refusal) => fail refusal
    :failed(failure) => fail failure
  }
}

// Returns none to go on waiting.
fn take_turn(queue: QueueName, needed: TryId, will_wait: Bool) -> Outcome? {
  if Lines.has_been_missing(queue, since: needed) { return :refused(:no_queue) }

  // A newcomer to an empty line is offered a turn before it joins. If it took that one, it would
  // have no place while its try waited for the disk, and later newcomers could pass it.
  if will_wait and not Lines.is_first(queue, tasks.current_unit()) { return none }

  id = Lines.begin_try(queue)
  outcome = try_to_receive(queue)
  found: Finding = match outcome {
    :refused(:empty) => :empty
    :refused(:no_queue) => :no_queue
    else => :other
  }

  Lines.end_try(queue, id, found)
  if found is :empty { none } else { outcome }
}

fn try_to_receive(queue: QueueName) -> Outcome {
  answer = engine.execute(:receive(queue, uuid.v4(Random.bytes(16)))) catch e {
    return match e {
      Refusal(refusal) => :refused(refusal)
      error.Error(failure) => :failed(failure)
    }
  }

  :answered(answer)
}

// The watcher only sees the queues that exist, so a removal wakes its own line. It does so however
// its request ends, since one that fails or is cut off may still have been saved.
unique type Removal { queue: QueueName } cleanup Lines.nudge(queue)

pub fn remove_queue(queue: QueueName) -> Answer {
  removal = Removal { queue }
  engine.execute(:remove(removal.queue))
}
