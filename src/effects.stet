// Exactly what each of the broker's changes has to do, in terms of the messages alone. None of this
// is compiled, and none of it looks at the index.
part of broker

pub spec fn Broker.message(self, id: MessageId) -> Message? { @store.messages.get(id) }

pub spec fn Broker.is_in(self, message: Message, name: QueueName) -> Bool {
  @queues.ids.get(name) == message.queue
}

pub spec fn Broker.is_visible_in(self, message: Message, name: QueueName) -> Bool {
  @is_in(message, name) and message.visible_at <= @now
}

spec fn Broker.is_delayed_in(self, message: Message, name: QueueName) -> Bool {
  @is_in(message, name) and message.visible_at > @now and message.handle is none
}

pub spec fn Broker.has_visible(self, name: QueueName) -> Bool {
  any _, message in @store.messages { @is_visible_in(message, name) }
}

pub spec fn Broker.is_latest(self, handle: Handle) -> Bool {
  any _, message in @store.messages { message.handle == handle }
}

// The limit that a message has reached in its queue, if it has had all its receives there.
spec fn limit_reached(message: Message, queues: Queues) -> ReceiveLimit? {
  limit = try queues.by_id.get(message.queue)?.policy.limit
  if message.receives >= limit.max_receives { limit } else { none }
}

// The message as it has to be at `now`. Once its last timeout has passed, it's a dead letter.
spec fn settled(message: Message, queues: Queues, now: Moment) -> Message {
  if message.visible_at > now { return message }
  limit = limit_reached(message, queues) else return message
  queue = queues.ids.get(limit.dead_letter_queue) else return message
  message.moved_to(queue)
}

// The only change to the messages is that dead letters have moved.
spec fn only_settles(before: Broker, after: Broker) -> Bool {
  after.last_id == before.last_id and every id: MessageId {
    after.message(id) == before.message(id).map(was => settled(was, after.queues, after.now))
  }
}

spec fn keeps_settings(before: Broker, after: Broker) -> Bool {
  after.now == before.now
    and identical(after.queues, before.queues)
    and identical(after.backoffs, before.backoffs)
}

spec fn changes_only(before: Broker, after: Broker, id: MessageId) -> Bool {
  keeps_settings(before, after)
    and every other: MessageId { other == id or after.message(other) == before.message(other) }
}

// Time moves on, and each message whose last timeout has passed goes to its dead-letter queue.
pub spec fn is_advance(before: Broker, after: Broker, now: Moment) -> Bool {
  after.now == max(before.now, min(now, end_of_time))
    and identical(after.queues, before.queues)
    and identical(after.backoffs, before.backoffs)
    and only_settles(before, after)
}

// The queue takes the message, under a new id, and it can be received once its delay has passed.
pub spec fn is_send(
  before: Broker,
  after: Broker,
  name: QueueName,
  body: Body,
  delay: Delay,
  id: MessageId,
) -> Bool {
  id > before.last_id
    and changes_only(before, after, id)
    and after.message(id) is some(sent)
    and sent.body == body
    and after.is_in(sent, name)
    and sent.visible_at - before.now == delay
    and sent.home == sent.queue
    and sent.receives == 0
    and sent.handle is none
}

// The worker gets the queue's oldest visible message, with a handle that the message has never had.
// The receive is counted, and the message is hidden for the queue's whole timeout.
pub spec fn is_receive(
  before: Broker,
  after: Broker,
  name: QueueName,
  secret: Uuid,
  delivery: Delivery,
) -> Bool {
  id = delivery.handle.message
  changes_only(before, after, id)
    and before.message(id) is some(was)
    and after.message(id) is some(message)
    and before.is_visible_in(was, name)
    and every other, rival in before.store.messages {
      id <= other or not before.is_visible_in(rival, name)
    }
    and (message.queue, message.home, message.body) == (was.queue, was.home, was.body)
    and delivery.body == was.body
    and message.handle == delivery.handle
    and delivery.handle.serial > was.handles_issued
    and delivery.handle.secret == secret
    and before.queues.policy(name)?.timeout == message.visible_at - before.now
    and delivery.hidden_until == message.visible_at
    and message.receives == was.receives + 1
    and delivery.receives == message.receives
}

pub spec fn is_delete(before: Broker, after: Broker, handle: Handle) -> Bool {
  changes_only(before, after, handle.message) and after.message(handle.message) is none
}

// The message is hidden for as long as was asked, or for what it had left if that's longer.
pub spec fn is_extension(
  before: Broker,
  after: Broker,
  handle: Handle,
  timeout: Timeout,
  hidden_until: Moment,
) -> Bool {
  changes_only(before, after, handle.message)
    and before.message(handle.message) is some(was)
    and after.message(handle.message) is some(message)
    and message == was.hidden_until(hidden_until)
    and hidden_until - before.now == max(timeout, was.visible_at - before.now)
}

// Nobody holds the message, and it's hidden for just the delay, or else for its queue's back-off.
// If it has had all its receives, it's visible in the dead-letter queue instead.
pub spec fn is_release(before: Broker, after: Broker, handle: Handle, delay: Delay?) -> Bool {
  changes_only(before, after, handle.message)
    and before.message(handle.message) is some(was)
    and after.message(handle.message) is some(message)
    and if limit_reached(was, before.queues) is some(limit) {
      after.is_in(message, limit.dead_letter_queue)
        and message == was.released_until(before.now).moved_to(message.queue)
    } else {
      backoff = before.backoffs.get(was.queue) else no_backoff
      message == was.released_until(message.visible_at)
        and if delay is some(given) {
          message.visible_at - before.now == given
        } else {
          backoff.is_delay_after(was.receives, message.visible_at - before.now)
        }
    }
}

// The queue gets its policy and keeps its id, and visible messages that have reached its limit
// move.
pub spec fn is_configuration(
  before: Broker,
  after: Broker,
  name: QueueName,
  policy: Policy,
) -> Bool {
  after.now == before.now
    and identical(after.backoffs, before.backoffs)
    and after.queues.policy(name) == policy
    and every other: QueueName {
      other == name or after.queues.policy(other) == before.queues.policy(other)
    }
    and every other, id in before.queues.ids { after.queues.ids.get(other) == id }
    and only_settles(before, after)
}

// The queue exists, no message is in it or could be redriven to it, and it takes no queue's dead
// letters.
pub spec fn Broker.is_unused(self, name: QueueName) -> Bool {
  id = @queues.ids.get(name) else return false
  (every _, message in @store.messages { message.queue != id and message.home != id })
    and every _, other in @queues.by_id { other.policy.limit?.dead_letter_queue != name }
}

// The queue has no back-off, and no message is in it or could be redriven to it.
pub spec fn Broker.is_fresh(self, name: QueueName) -> Bool {
  id = @queues.ids.get(name) else return false
  @has_backoff(name, no_backoff)
    and every _, message in @store.messages { message.queue != id and message.home != id }
}

// The queue is gone. The messages are as they were, and so are the other queues.
pub spec fn is_removal(before: Broker, after: Broker, name: QueueName) -> Bool {
  after.now == before.now
    and identical(after.store, before.store)
    and not after.queues.has(name)
    and every other: QueueName { other == name or keeps_queue(before, after, other) }
}

spec fn keeps_queue(before: Broker, after: Broker, name: QueueName) -> Bool {
  id = before.queues.ids.get(name) else return not after.queues.has(name)
  after.queues.ids.get(name) == id
    and after.queues.policy(name) == before.queues.policy(name)
    and after.backoffs.get(id) == before.backoffs.get(id)
}

// The queue gets its back-off. Messages that are already delayed keep their times.
pub spec fn is_backoff_change(
  before: Broker,
  after: Broker,
  name: QueueName,
  backoff: Backoff,
) -> Bool {
  after.now == before.now
    and identical(after.queues, before.queues)
    and identical(after.store, before.store)
    and after.has_backoff(name, backoff)
    and every other: QueueId {
      before.queues.ids.get(name) == other
        or after.backoffs.get(other) == before.backoffs.get(other)
    }
}

spec fn Broker.is_redriven(self, message: Message, name: QueueName) -> Bool {
  @is_visible_in(message, name) and message.queue != message.home
}

// Each of the queue's visible dead letters goes back to where it was sent, and nothing else moves.
pub spec fn is_redrive(before: Broker, after: Broker, name: QueueName) -> Bool {
  keeps_settings(before, after) and every id: MessageId {
    after.message(id) == before.message(id)
      .map(was => if before.is_redriven(was, name) { was.moved_to(was.home) } else { was })
  }
}

// ## Queries

// Some message is still hidden, though its timeout or delay had passed by then.
pub spec fn Broker.is_behind(self, time: Moment) -> Bool {
  any _, message in @store.messages { @now < message.visible_at <= time }
}

// The counts are those of the queue's own messages.
pub spec fn Broker.has_stats(self, name: QueueName, stats: Stats?) -> Bool {
  found = stats else return not @queues.has(name)
  all = @store.messages.values()
  @queues.policy(name) == found.policy
    and found.visible == all.count(message => @is_visible_in(message, name))
    and found.visible + found.hidden == all.count(message => @is_in(message, name))
}

pub spec fn Broker.has_backoff(self, name: QueueName, backoff: Backoff?) -> Bool {
  queue = @queues.ids.get(name) else return backoff is none
  backoff == (@backoffs.get(queue) else no_backoff)
}

// The count is of the queue's own delayed messages, and the time is when the first of them is due.
pub spec fn Broker.has_delays(self, name: QueueName, delays: Delays?) -> Bool {
  found = delays else return not @queues.has(name)
  @queues.has(name)
    and found.count == @store.messages.values().count(message => @is_delayed_in(message, name))
    and (found.soonest_end is none or any _, message in @store.messages {
      @is_delayed_in(message, name) and found.soonest_end == message.visible_at
    })
    and every _, message in @store.messages {
      not @is_delayed_in(message, name)
        or (found.soonest_end is some(soonest) and soonest <= message.visible_at)
    }
}

// The watcher is told of each queue that has a visible message, of the next timeout or delay to
// pass, and of a time that no worker's ends before.
pub spec fn Broker.has_outlook(self, outlook: Outlook) -> Bool {
  outlook.now == @now
    and outlook.date_offset == @date_offset
    and every name: QueueName { outlook.stocked_queues.has(name) == @has_visible(name) }
    and (outlook.next_due is none or outlook.next_due is some(first) and first > @now)
    and every _, message in @store.messages {
      message.visible_at <= @now or (outlook.next_due is some(next) and next <= message.visible_at)
    }
    and every _, message in @store.messages {
      message.visible_at <= @now
        or message.handle is none
        or (outlook.first_hold is some(end) and end <= message.visible_at)
    }
}
