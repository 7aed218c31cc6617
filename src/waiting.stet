// Receivers wait in line for a queue, and only the first in line may ask the engine for a message.
//
// The messages belong to the engine, so a line can't count them. It takes its queue to be worth a
// try until a try finds nothing, and again after each `nudge`.
import error
import tasks
import uuid
import server/listener
import server/waiters { Waiters }
import ./commands { Answer }
import ./engine
import ./queue_policy { QueueName }
import ./refusal { Refusal }

pub shared port Lines = Lobby { nudge, begin_try, end_try, is_first, answer_waiter }

pub type TryId = distinct Int

type Knowledge = being_tried(TryId) | empty

pub type Lobby {
  waiters: Waiters = Waiters.new(),
  known: Map<QueueName, Knowledge> = Map(),
  try_count: Int = 0,
}

pub fn new() -> Lobby { Lobby {} }

// Has the first in line try the queue, since it may have a message.
pub fn Lobby.nudge(edit self, queue: QueueName) {
  @known.swap_remove(queue)
  @waiters.wake(queue, 1)
}

pub fn Lobby.begin_try(edit self, queue: QueueName) -> TryId {
  @try_count += 1
  @known[queue] = :being_tried(TryId(@try_count))
  TryId(@try_count)
}

// A nudge that came during the try still stands, since the try may have missed its message.
pub fn Lobby.end_try(edit self, queue: QueueName, id: TryId, was_empty: Bool) {
  if @known.get(queue) != :being_tried(id) { return }
  if was_empty { @known[queue] = :empty } else { @known.swap_remove(queue) }
}

pub fn Lobby.is_first(self, queue: QueueName, session: tasks.UnitId) -> Bool {
  @waiters.first(queue) == session
}

// Only one waiter has a turn at a time, so that the first in line gets the first message.
pub fn Lobby.answer_waiter(edit self, queue: QueueName, query: waiters.Query) -> waiters.Reply {
  turns: Size = if @known.get(queue) is some(:empty) { 0 } else { 1 }
  @waiters.answer(query, _ => turns)
}

// `wait_in_queue` can't pass a failure on, so a try returns one of these.
type Outcome = answered(Answer) | refused(Refusal) | failed(error.Error)

// Receives a message, after those who are already waiting. Fails with `Refusal.empty` if none has
// come after `patience`.
pub fn receive(
  edit connection: listener.Connection,
  queue: QueueName,
  patience: Duration,
) -> Answer {
  Lines.nudge(queue)  // A message may have come that the watcher hasn't seen yet.
  outcome = waiters.wait_in_queue(
    edit connection,
    [queue],
    patience,
    waiters.WaitOptions {},
    query => Lines.answer_waiter(queue, query),
    _ => take_turn(queue, will_wait: patience > 0s),
  ) else fail Refusal.empty

  match take outcome {
    :answered(answer) => answer
    :refused(refusal) => fail refusal
    :failed(failure) => fail failure
  }
}

// Returns none to go on waiting.
fn take_turn(queue: QueueName, will_wait: Bool) -> Outcome? {
  // A newcomer to an empty line is offered a turn before it joins. If it took that one, it would
  // have no place while its try waited for the disk, and later newcomers could pass it.
  if will_wait and not Lines.is_first(queue, tasks.current_unit()) { return none }

  id = Lines.begin_try(queue)
  outcome = try_to_receive(queue)
  was_empty = outcome is :refused(:empty)
  Lines.end_try(queue, id, was_empty)
  if was_empty { none } else { outcome }
}

fn try_to_receive(queue: QueueName) -> Outcome {
  answer = engine.execute(:receive(queue, uuid.v4(Random.bytes(16)))) catch e {
    return match e {
      Refusal(refusal) => :refused(refusal)
      error.Error(failure) => :failed(failure)
    }
  }

  :answered(answer)
}
