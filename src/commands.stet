// The commands that are logged, the queries that aren't, and what each does to the broker.
part old_commands

import bytes { Bytes }
import sorted
import uuid { Uuid }
import ./broker { Broker, Delays, Delivery, Outlook, Stats }
import ./messages { Body, Handle, Message, MessageId }
import ./queue_policy { Backoff, Delay, Policy, QueueName, Timeout }

// A command carries its time and its random numbers, so that it does the same after a restart.
pub data Command {
  now: Moment,
  date_offset: Duration = 0s,  // How far the machine's date is ahead of `now`.
  action: Action,
}

pub Command is Bytes {
  is_saved = true
  version = 2
  fn upgrade(take old: CommandV1) -> Command {
    Command { now: old.now, date_offset: old.date_offset, action: old.action.upgraded() }
  }
}

pub type Action =
  | configure(queue: QueueName, policy: Policy)
  | send(queue: QueueName, body: Body, delay: Delay)
  | receive(queue: QueueName, secret: Uuid)
  | delete(handle: Handle)
  | extend(handle: Handle, timeout: Timeout)
  | release(handle: Handle, delay: Delay?)
  | set_backoff(queue: QueueName, backoff: Backoff)
  | remove(queue: QueueName)
  | redrive(queue: QueueName)
  | pass_time

pub type Answer =
  | done
  | sent(MessageId)
  | received(Delivery)
  | extended(hidden_until: Moment)
  | moved(count: Size)

// When the worker's time ends, if the answer gives it any.
pub fn Answer.hidden_until(self) -> Moment? {
  match self {
    :received(delivery) => delivery.hidden_until
    :extended(until) => until
    :done | :sent(_) | :moved(_) => none
  }
}

pub type Query =
  | stats(queue: QueueName, asked_at: Moment)
  | delays(queue: QueueName, asked_at: Moment)
  | backoff(queue: QueueName)
  | outlook
  | ping

// A query fills in the field of its own name, unless its queue doesn't exist.
pub data QueryResult {
  stats: Stats? = none,
  delays: Delays? = none,
  backoff: Backoff? = none,
  outlook: Outlook? = none,

  // Counts are behind if a timeout or delay had passed when they were asked for, and no command has
  // ended it yet.
  is_behind: Bool = false,
}

pub fn execute(edit state: Broker, command: Command) -> Answer {
  // First the timeouts and delays that have passed end. Then the action does just what effects.stet
  // says, or else it's refused and does nothing.
  spec before = advanced(old state, command)
  claim broker.is_advance(old state, before, command.now)
  claim if succeeds {
    is_outcome(before, state, command.action, result)
  } else {
    identical(state, before)
  }

  claim if must_accept(before, command.action) is some(is_valid) { succeeds == is_valid }

  // **Harm.** Whatever the command, a message is only removed by its latest handle and only added
  // by a send, and a stale handle never works again.
  claim every id: MessageId {
    if (old state).message(id) is some(was) {
      if state.message(id) is some(message) {
        is_fair_change(was, message)
      } else {
        command.action is :delete(handle) and was.handle == handle
      }
    } else {
      state.message(id) is none or (command.action is :send(_, _, _) and id > (old state).last_id)
    }
  }

  // It isn't taken from its worker early, unless its latest handle releases it.
  claim every id: MessageId {
    if (old state).message(id) is some(was) and state.message(id) is some(message) {
      if not is_release_of(command.action, was) { broker.is_on_time(was, message, state.now) }
    }
  }

  // **Delays.** Until its delay ends, no command touches a delayed message.
  claim every id: MessageId {
    if (old state).message(id) is some(was) and was.handle is none and was.visible_at > state.now {
      state.message(id) == was
    }
  }

  // **Releases.** Once I've released a message, it's still there and no handle works on it.
  claim if succeeds and command.action is :release(handle, _) {
    state.message(handle.message) is some(message) and message.handle is none
  }

  // **Removals.** A name that has no queue only gets one when it's made, and that one starts
  // afresh.
  claim every name: QueueName {
    if state.queues.has(name) and not (old state).queues.has(name) {
      command.action is :configure(queue, policy)
        and queue == name
        and state.queues.policy(name) == policy
        and state.is_fresh(name)
    }
  }

  // Even a refused command leaves its date for the next start.
  claim state.date_offset == command.date_offset

  // A deleted message's id is never given to another.
  claim state.last_id >= (old state).last_id

  // Nobody is given a message that another worker holds, or that has had all its receives.
  claim if succeeds and result is :received(delivery) {
    (old state).message(delivery.handle.message) is some(was)
      and was.visible_at <= state.now
      and state.message(delivery.handle.message) is some(message)
      and message.visible_at > state.now
      and command.action is :receive(queue, _)
      and state.queues.policy(queue) is some(policy)
      and (policy.limit is none
        or policy.limit is some(limit) and delivery.receives <= limit.max_receives)
  }

  // **No command stops the server,** unless a counter runs out. A dead-letter queue could only be
  // missing if the state weren't whole. A new or restored one is, and each command keeps it so.
  claim never panics except [
    messages.next_id,
    messages.next_queue_id,
    messages.one_more,
    sorted.SortedMap.count_one_more,
    broker.dead_letter_queue_is_missing,
  ]
  claim before broker.dead_letter_queue_is_missing() { not broker.is_whole((old state).queues) }
  claim if broker.is_whole((old state).queues) { broker.is_whole(state.queues) }

  state.advance_to(command.now)
  state.note_date_offset(command.date_offset)

  // Passing time leaves hidden messages alone, and at most takes the handle from any other.
  prove every id: MessageId {
    if (old state).message(id) is some(was) {
      state.message(id) is some(message)
        and (was.visible_at <= state.now or message == was)
        and (message.handle is none or message.handle == was.handle)
        and (message.body, message.visible_at, message.handles_issued)
          == (was.body, was.visible_at, was.handles_issued)
    } else {
      state.message(id) is none
    }
  }

  match command.action {
    :configure(queue, policy) => {
      state.configure(queue, policy)
      :done
    }
    :send(queue, body, delay) => :sent(state.send(queue, body, delay))
    :receive(queue, secret) => :received(state.receive(queue, secret))
    :delete(handle) => {
      state.delete(handle)
      :done
    }
    :extend(handle, timeout) => :extended(state.extend(handle, timeout))
    :release(handle, delay) => {
      state.release(handle, delay)
      :done
    }
    :set_backoff(queue, backoff) => {
      state.set_backoff(queue, backoff)
      :done
    }
    :remove(queue) => {
      state.remove_queue(queue)
      :done
    }
    :redrive(queue) => :moved(state.redrive(queue))
    :pass_time => :done
  }
}

fn advanced(state: Broker, command: Command) -> Broker {
  var later = copy state
  later.advance_to(command.now)
  later.note_date_offset(command.date_offset)
  later
}

spec fn is_release_of(action: Action, message: Message) -> Bool {
  action is :release(handle, _) and message.handle == handle
}

spec fn is_fair_change(was: Message, message: Message) -> Bool {
  message.body == was.body
    and message.handles_issued >= was.handles_issued
    and (message.handle is none
      or message.handle == was.handle
      or message.handles_issued > was.handles_issued)
}

// Which settings are refused is only tested.
spec fn must_accept(state: Broker, action: Action) -> Bool? {
  match action {
    :configure(_, _) => none
    :send(queue, _, _) | :set_backoff(queue, _) | :redrive(queue) => state.queues.has(queue)
    :receive(queue, _) => state.has_visible(queue)
    :delete(handle) | :extend(handle, _) | :release(handle, _) => state.is_latest(handle)
    :remove(queue) => state.is_unused(queue)
    :pass_time => true
  }
}

spec fn is_outcome(before: Broker, after: Broker, action: Action, answer: Answer) -> Bool {
  match action {
    :configure(queue, policy) =>
      answer is :done and broker.is_configuration(before, after, queue, policy)
    :send(queue, body, delay) =>
      answer is :sent(id) and broker.is_send(before, after, queue, body, delay, id)
    :receive(queue, secret) =>
      answer is :received(delivery) and broker.is_receive(before, after, queue, secret, delivery)
    :delete(handle) => answer is :done and broker.is_delete(before, after, handle)
    :extend(handle, timeout) => answer is :extended(hidden_until)
      and broker.is_extension(before, after, handle, timeout, hidden_until)
    :release(handle, delay) => answer is :done and broker.is_release(before, after, handle, delay)
    :set_backoff(queue, backoff) =>
      answer is :done and broker.is_backoff_change(before, after, queue, backoff)
    :remove(queue) => answer is :done and broker.is_removal(before, after, queue)
    :redrive(queue) => answer is :moved(_) and broker.is_redrive(before, after, queue)
    :pass_time => answer is :done and identical(after, before)
  }
}

// Refuses a receive that would find nothing, so that polling an empty queue writes nothing to disk.
pub fn precheck(state: Broker, command: Command) {
  claim never panics

  // It only refuses a receive that `execute` would refuse.
  claim if fails {
    command.action is :receive(name, _) and every later: Broker {
      if broker.is_advance(state, later, command.now) { not later.has_visible(name) }
    }
  }

  if command.action is :receive(queue, _) and not state.has_message_due(command.now) {
    _ = state.oldest_visible(queue)
  }
}

// When memory is short, these are refused and the others go on, so that workers can free some.
pub fn may_grow(command: Command) -> Bool {
  match command.action {
    :configure(_, _) | :send(_, _, _) => true
    :receive(_, _) | :delete(_) | :extend(_, _) | :release(_, _) | :redrive(_) | :pass_time => false
    :remove(_) => false
    :set_backoff(_, _) => false  // It takes a few bytes, once for each queue.
  }
}

pub fn look_up(state: Broker, query: Query) -> QueryResult {
  claim never panics
  claim match query {
    :stats(queue, asked_at) =>
      state.has_stats(queue, result.stats) and result.is_behind == state.is_behind(asked_at)
    :delays(queue, asked_at) =>
      state.has_delays(queue, result.delays) and result.is_behind == state.is_behind(asked_at)
    :backoff(queue) => state.has_backoff(queue, result.backoff)
    :outlook => result.outlook is some(outlook) and state.has_outlook(outlook)
    :ping => result == QueryResult {}
  }

  match query {
    :stats(queue, asked_at) => QueryResult {
      stats: state.stats(queue),
      is_behind: state.has_message_due(asked_at),
    }
    :delays(queue, asked_at) => QueryResult {
      delays: state.delays(queue),
      is_behind: state.has_message_due(asked_at),
    }
    :backoff(queue) => QueryResult { backoff: state.backoff(queue) }
    :outlook => QueryResult { outlook: state.outlook() }
    :ping => QueryResult {}
  }
}
