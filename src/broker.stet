// The queues, and the rules for changing them. Nothing here waits or reads a clock, so a restart
// can run the logged commands again and get the same state.
part effects, snapshot

import bytes { Bytes }
import sorted
import uuid { Uuid }
import server/state_machine
import ./messages { Body, Handle, Message, MessageId, QueueId }
import ./queue_policy { Backoff, Delay, Policy, QueueName, ReceiveLimit, Timeout, no_backoff }
import ./queues { Queues }
import ./refusal { Refusal }
import ./store { Store, keeps_others }

const max_queues = 10_000

// The broker's time stops in the year 10000. Sums of times are clamped some way beyond that, and a
// message that was received there wouldn't be hidden at all.
pub const end_of_time = Moment.from_seconds(253_402_300_800)

pub type Broker {
  pub readonly queues: Queues = Queues.new(),
  backoffs: Map<QueueId, Backoff> = Map(),  // A queue is only here once it's been given one.
  store: Store = Store.new(),
  pub readonly last_id: MessageId = MessageId(0),
  pub readonly now: Moment = Moment.epoch(),  // The time of the latest command. It never goes back.
  pub readonly date_offset: Duration = 0s,    // How far ahead of that the machine's date was.
  body_being_restored: List<u8> = [],
}
  // **One queue.** Each message is stored once, under its own id, and is in a queue that exists.
  claim every id, message in @store.messages {
    message.id == id and is_known(message, @last_id, @queues)
  }

  // Only a queue that exists has a back-off, so a new one begins with none.
  claim every queue, _ in @backoffs { @queues.by_id.has(queue) }

  // **Timeouts.** A message is on offer exactly when its timeout or its delay has passed.
  claim every id, message in @store.messages {
    @store.is_offered(id) == (message.visible_at <= @now)
  }

  claim @now <= end_of_time

  // **At most N times.** One that's on offer has a receive left.
  claim offers_none_spent(@store, @queues)

  // No queue takes its own dead letters.
  claim has_no_own_dead_letters(@queues)

  // Each dead-letter queue exists. That isn't so partway through a restore.
  claim every method except [restore] {
    if is_whole(old @queues) { is_whole(@queues) }
  }

  // **Nothing is lost.** Only a delete removes a message, and each receive stays counted.
  claim every method except [delete, restore] {
    keeps_messages(old @store.messages, @store.messages)
  }

  // **Nothing ends early.** Only a release takes a message from its worker, and no delay is cut
  // short.
  claim every method except [release, restore] {
    keeps_hidden(old @store.messages, @store.messages, @now)
  }

  // **Delays.** Nothing touches a delayed message until its delay ends.
  claim every method except [restore] { keeps_delayed(old @store.messages, @store.messages, @now) }

  // **Nothing is made up.** Only a send adds a message, and no id is used twice.
  claim every method except [send, restore] {
    @last_id == old @last_id and every id, _ in @store.messages { (old @store.messages).has(id) }
  }

  // **Moves.** Except in a redrive, a message only moves once it has had all its receives, and then
  // to its queue's dead-letter queue.
  claim every method except [redrive, restore] {
    every id, was in old @store.messages {
      if @store.messages.get(id) is some(message) and message.queue != was.queue {
        limit_reached(was, @queues) is some(limit) and @is_in(message, limit.dead_letter_queue)
      }
    }
  }

  // Nothing else changes a back-off, not even a new policy for its queue.
  claim every method except [set_backoff, remove_queue, restore] {
    identical(@backoffs, old @backoffs)
  }

  // **Removals.** No other change makes a queue or removes one.
  claim every method except [configure, remove_queue, restore] { identical(@queues, old @queues) }

  // Only `advance_to` moves the time that those rules go by.
  claim every method except [advance_to, restore] { @now == old @now }

// Whether a message's id has been issued, and its queues exist.
fn is_known(message: Message, last_id: MessageId, queues: Queues) -> Bool {
  message.id <= last_id and queues.by_id.has(message.queue) and queues.by_id.has(message.home)
}

pub spec fn is_whole(queues: Queues) -> Bool {
  every _, queue in queues.by_id {
    if queue.policy.limit is some(limit) { queues.has(limit.dead_letter_queue) }
  }
}

spec fn has_no_own_dead_letters(queues: Queues) -> Bool {
  every _, queue in queues.by_id { queue.policy.limit?.dead_letter_queue != queue.name }
}

spec fn offers_none_spent(store: Store, queues: Queues) -> Bool {
  every id, message in store.messages {
    if store.is_offered(id) { limit_reached(message, queues) is none }
  }
}

spec fn keeps_messages(before: Map<MessageId, Message>, after: Map<MessageId, Message>) -> Bool {
  every id, was in before { after.get(id) is some(message) and may_become(was, message) }
}

spec fn may_become(was: Message, message: Message) -> Bool {
  is_still_held = message.handle == was.handle and message.queue == was.queue
  is_new_handle = message.handle is none or message.handles_issued > was.handles_issued
  new_receives = message.handles_issued - was.handles_issued
  is_counted = if message.queue == was.queue {
    message.receives == was.receives + new_receives
  } else {
    message.receives == 0
  }

  is_counted
    and message.body == was.body
    and message.home == was.home
    and message.handles_issued >= was.handles_issued
    and (is_still_held or is_new_handle)
}

spec fn keeps_hidden(
  before: Map<MessageId, Message>,
  after: Map<MessageId, Message>,
  now: Moment,
) -> Bool {
  every id, was in before {
    if after.get(id) is some(message) { is_on_time(was, message, now) }
  }
}

pub spec fn is_on_time(was: Message, message: Message, now: Moment) -> Bool {
  is_still_held =
    (message.handle, message.queue, message.receives) == (was.handle, was.queue, was.receives)
  message.visible_at >= was.visible_at and (is_still_held or was.visible_at <= now)
}

spec fn keeps_delayed(
  before: Map<MessageId, Message>,
  after: Map<MessageId, Message>,
  now: Moment,
) -> Bool {
  every id, was in before {
    if was.handle is none and was.visible_at > now { after.get(id) == was }
  }
}

pub fn Broker.new() -> Broker {
  claim result.queues.by_id.is_empty()
    and result.backoffs.is_empty()
    and result.store.messages.is_empty()

  Broker {}
}

fn Broker.find_queue(self, name: QueueName) -> QueueId? { @queues.ids.get(name) }

fn Broker.queue_named(self, name: QueueName) -> QueueId {
  @find_queue(name) else fail Refusal.no_queue
}

fn Broker.policy_of(self, queue: QueueId) -> read Policy { @queues.by_id[queue].policy }

fn Broker.backoff_of(self, queue: QueueId) -> Backoff { @backoffs.get(queue) else no_backoff }

// ## Time

// Ends the timeouts and delays that have passed. Call it before each command.
pub fn Broker.advance_to(edit self, now: Moment) {
  claim is_advance(old self, self, now)

  @now = max(@now, min(now, end_of_time))
  while @store.first_due_by(@now) is some(due) {
    invariant every id, _ in @store.messages { (old @store.messages).has(id) }
    invariant every id, was in old @store.messages {
      if @store.is_offered(id) {
        was.visible_at <= @now and @store.messages.get(id) == settled(was, @queues, @now)
      } else {
        @store.messages.get(id) == was
      }
    }

    invariant offers_none_spent(@store, @queues)

    offer(edit @store, due, @queues, @now)
  }
}

// No rule goes by the date. It's only kept so that a restart can tell how long the server was down.
pub fn Broker.note_date_offset(edit self, offset: Duration) { @date_offset = offset }

// Offers a message that nobody holds to its queue's workers, or to the dead-letter queue's if it
// has had all its receives.
fn offer(edit store: Store, id: MessageId, queues: Queues, now: Moment) {
  proved require store.messages.get(id) is some(due)
    and due.visible_at <= now
    and queues.by_id.has(due.queue)
  proved require has_no_own_dead_letters(queues)
  claim store.messages.get(id) == settled((old store).messages[id], queues, now)
  claim store.is_offered(id) and limit_reached(store.messages[id], queues) is none
  claim keeps_others(old store, store, id)

  var message = store.messages[id]
  if dead_letter_queue_for(message, queues) is some(queue) { message.move_to(queue, now) }
  store.put(message, now)
}

// Returns none while the message has receives left.
fn dead_letter_queue_for(message: Message, queues: Queues) -> QueueId? {
  policy = queues.by_id[message.queue].policy
  limit = try policy.limit
  if policy.allows_another_receive(message.receives) { return none }
  queues.ids.get(limit.dead_letter_queue) else dead_letter_queue_is_missing()
}

fn dead_letter_queue_is_missing() -> never { panic("a dead-letter queue is checked as it's named") }

// A hidden message is due once its timeout or its delay has passed.
pub fn Broker.has_message_due(self, now: Moment) -> Bool { @store.first_due_by(now) is not none }

// What the server has to watch for between commands.
pub data Outlook {
  now: Moment,
  date_offset: Duration,
  next_due: Moment?,    // When the first timeout or delay ends.
  first_hold: Moment?,  // When the first worker's time ends. Nobody holds a delayed message.
  stocked_queues: List<QueueName>,
}

pub fn Broker.outlook(self) -> Outlook {
  claim @has_outlook(result)

  stocked = @store.stocked_queues()
  stocked_queues = stocked.map(queue => @queues.by_id[queue].name)
  prove every name: QueueName {
    stocked_queues.has(name) == (@queues.ids.get(name) is some(queue) and stocked.has(queue))
  }

  Outlook {
    now: @now,
    date_offset: @date_offset,
    next_due: @store.next_due().map(((until, _)) => until),
    first_hold: @store.first_hold(),
    stocked_queues,
  }
}

// ## Producers

pub fn Broker.send(edit self, name: QueueName, body: Body, delay: Delay) -> MessageId {
  claim succeeds == old @queues.has(name)
  claim if succeeds {
    is_send(old self, self, name, body, delay, result)
  } else {
    identical(self, old self)
  }

  queue = @queue_named(name)
  @last_id = messages.next_id(@last_id)
  @store.put(Message(@last_id, body, queue, visible_at: @now + delay), @now)
  @last_id
}

// ## Workers

pub data Delivery { handle: Handle, hidden_until: Moment, receives: Size, body: Body }

pub fn Broker.oldest_visible(self, name: QueueName) -> MessageId {
  @store.oldest_offered(@queue_named(name)) else fail Refusal.empty
}

pub fn Broker.receive(edit self, name: QueueName, secret: Uuid) -> Delivery {
  claim succeeds == (old self).has_visible(name)
  claim if succeeds {
    is_receive(old self, self, name, secret, result)
  } else {
    identical(self, old self)
  }

  // **At most N times.**
  claim if succeeds and @queues.policy(name)?.limit is some(limit) {
    result.receives <= limit.max_receives
  }

  id = @oldest_visible(name)
  var message = @store.messages[id]
  handle = message.receive(@policy_of(message.queue), @now, secret)
  @store.put(message, @now)
  Delivery {
    handle,
    hidden_until: message.visible_at,
    receives: message.receives,
    body: message.body,
  }
}

fn Broker.check_handle(self, handle: Handle) {
  message = @store.messages.get(handle.message) else fail Refusal.no_message
  if message.handle != handle { fail Refusal.stale_handle }
}

pub fn Broker.delete(edit self, handle: Handle) {
  // **Handles.** The latest one deletes its own message, and any other changes nothing.
  claim succeeds == (old self).is_latest(handle)
  claim if succeeds { is_delete(old self, self, handle) } else { identical(self, old self) }

  @check_handle(handle)
  @store.remove(handle.message)
}

// Returns when the message will now be visible again.
pub fn Broker.extend(edit self, handle: Handle, timeout: Timeout) -> Moment {
  // **Handles.** The latest one extends its own message, and any other changes nothing.
  claim succeeds == (old self).is_latest(handle)
  claim if succeeds {
    is_extension(old self, self, handle, timeout, result)
  } else {
    identical(self, old self)
  }

  @check_handle(handle)
  var message = @store.messages[handle.message]
  message.extend(timeout, @now)
  @store.put(message, @now)
  message.visible_at
}

// Gives a message back, to be received again after `delay`, or else after its queue's back-off.
pub fn Broker.release(edit self, handle: Handle, delay: Delay?) {
  // **Handles.** The latest one releases its own message, and any other changes nothing.
  claim succeeds == (old self).is_latest(handle)
  claim if succeeds { is_release(old self, self, handle, delay) } else { identical(self, old self) }

  @check_handle(handle)
  var message = @store.messages[handle.message]
  if dead_letter_queue_for(message, @queues) is some(queue) {
    message.release(0s, @now)  // A delay is for a retry, and there won't be one.
    message.move_to(queue, @now)
  } else {
    message.release(delay else @backoff_of(message.queue).after(message.receives), @now)
  }

  @store.put(message, @now)
}

// ## Operators

// Creates a queue, or replaces its policy.
pub fn Broker.configure(edit self, name: QueueName, policy: Policy) {
  claim if succeeds {
    is_configuration(old self, self, name, policy)
  } else {
    identical(self, old self)
  }

  claim if succeeds and not (old @queues).has(name) { @is_fresh(name) }

  if @queues.by_id.size >= max_queues and not @queues.has(name) { fail Refusal.too_many_queues }
  if policy.limit is some(limit) { @check_dead_letter_queue(name, limit.dead_letter_queue) }
  existing = @find_queue(name)
  previous = @queues.set_policy(name, policy)
  prove has_no_own_dead_letters(@queues)
  prove every other: QueueName {
    if (old @queues).has(other) { @queues.has(other) }
  }

  prove if is_whole(old @queues) { is_whole(@queues) }
  prove every _, message in @store.messages {
    if existing != message.queue or previous?.limit == policy.limit {
      limit_reached(message, @queues) == limit_reached(message, old @queues)
    }
  }

  // A message may already have had all the receives that a new limit allows.
  if existing is some(queue) and previous?.limit != policy.limit {
    offered = @store.all_offered(queue)
    prove every id, message in @store.messages {
      if @store.is_offered(id) and not offered.has(id) { limit_reached(message, @queues) is none }
    }

    for done, next in offered {
      invariant every id, _ in @store.messages { (old @store.messages).has(id) }
      invariant every id, was in old @store.messages {
        @store.is_offered(id) == (was.visible_at <= @now)
          and if offered[..done].has(id) {
            @store.messages.get(id) == settled(was, @queues, @now)
              and limit_reached(@store.messages[id], @queues) is none
          } else {
            @store.messages.get(id) == was
          }
      }

      offer(edit @store, next, @queues, @now)
    }
  }
}

// In a cycle of dead-letter queues, a bad message would be received forever.
fn Broker.check_dead_letter_queue(self, queue: QueueName, dead_letter_queue: QueueName) {
  claim if succeeds {
    dead_letter_queue != queue and @queues.has(dead_letter_queue)
  }

  var next = dead_letter_queue
  while next != queue {
    invariant next == dead_letter_queue
      or (dead_letter_queue != queue and @queues.has(dead_letter_queue))

    policy = @queues.policy(next) else fail Refusal.no_dead_letter_queue
    limit = policy.limit else return
    next = limit.dead_letter_queue
  }

  fail Refusal.dead_letter_cycle
}

pub fn Broker.remove_queue(edit self, name: QueueName) {
  claim succeeds == (old self).is_unused(name)
  claim if succeeds { is_removal(old self, self, name) } else { identical(self, old self) }

  queue = @queue_named(name)
  if @store.refers_to(queue) or @queues.is_dead_letter_queue(name) { fail Refusal.in_use }
  @backoffs.swap_remove(queue)
  @queues.remove(queue)
}

pub fn Broker.set_backoff(edit self, name: QueueName, backoff: Backoff) {
  claim succeeds == old @queues.has(name)
  claim if succeeds {
    is_backoff_change(old self, self, name, backoff)
  } else {
    identical(self, old self)
  }

  @backoffs[@queue_named(name)] = backoff
}

pub fn Broker.backoff(self, name: QueueName) -> Backoff? {
  claim @has_backoff(name, result)

  @backoff_of(try @find_queue(name))
}

// Moves a queue's dead letters back to where they were sent, and returns how many moved. One that's
// hidden stays, since someone is working on it.
pub fn Broker.redrive(edit self, name: QueueName) -> Size {
  claim succeeds == old @queues.has(name)
  claim if succeeds { is_redrive(old self, self, name) } else { identical(self, old self) }

  queue = @queue_named(name)
  letters = @store.all_offered(queue).filter(id => @store.messages[id].is_dead_letter())
  prove letters.all_distinct(id => id)
  for done, next in letters {
    invariant every id, _ in @store.messages { (old @store.messages).has(id) }
    invariant every id, was in old @store.messages {
      @store.is_offered(id) == (was.visible_at <= @now)
        and @store.messages.get(id)
          == if letters[..done].has(id) { was.moved_to(was.home) } else { was }
    }

    prove not letters[..done].has(next) and (old @store.messages)[next].is_dead_letter()
    send_home(edit @store, next, @now)
  }

  letters.size
}

fn send_home(edit store: Store, id: MessageId, now: Moment) {
  spec was = (old store).messages[id]
  proved require store.messages.has(id) and was.visible_at <= now and was.queue != was.home
  claim store.messages.get(id) == was.moved_to(was.home) and store.is_offered(id)
  claim keeps_others(old store, store, id)
  claim never panics except [messages.one_more, sorted.SortedMap.count_one_more]

  var message = store.messages[id]
  message.move_to(message.home, now)
  store.put(message, now)
}

pub data Stats { visible: Size, hidden: Size, policy: Policy }

pub fn Broker.stats(self, name: QueueName) -> Stats? {
  claim @has_stats(name, result)

  queue = try @find_queue(name)
  policy = @policy_of(queue)
  visible = @store.offered_count(queue)
  Stats { visible, hidden: @store.size_of(queue) - visible, policy }
}

pub data Delays { count: Size, soonest_end: Moment? }

pub fn Broker.delays(self, name: QueueName) -> Delays? {
  claim @has_delays(name, result)

  queue = try @find_queue(name)
  Delays {
    count: @store.delayed_count(queue),
    soonest_end: @store.first_delayed(queue).map(((until, _)) => until),
  }
}
