// Saves the broker as a series of rows, and builds it again from them.
part of broker

// The library reads each snapshot back, and a large row could end a nearly full server as it did
// so.
const max_piece_size = 64 << 10

pub type Row =
  | header(last_id: MessageId, now: Moment)
  | date_offset(Duration)  // It's left out if it's 0, as builds without this row can't skip it.
  | queue(name: QueueName, policy: Policy)  // Its id is the number of queues before it.
  | message(Message)
  | body_piece(List<u8>)
  | message_without_body(Message)  // Its body is in the pieces just before it.
  | backoff(queue: QueueId, backoff: Backoff)
  | queue_with_id(id: QueueId, name: QueueName, policy: Policy)

pub Row is Bytes

// How much of the broker the rows so far have covered.
type Progress {
  has_header: Bool = false,
  date_offset: Duration = 0s,
  queues: Size = 0,
  backoffs: Size = 0,
  messages: Size = 0,
  body_bytes: Size = 0,
}

fn Broker.row_after(self, edit saved: Progress) -> Row? {
  if not saved.has_header {
    saved.has_header = true
    return :header(@last_id, @now)
  }

  if saved.date_offset != @date_offset {
    saved.date_offset = @date_offset
    return :date_offset(@date_offset)
  }

  if saved.queues < @queues.by_id.size {
    at = saved.queues
    saved.queues += 1
    id = @queues.by_id.key_at(at)
    queue = @queues.by_id.value_at(at)

    // Earlier builds can only read the first kind of row, so it's used wherever it will do.
    if Int(id) == at { return :queue(queue.name, queue.policy) }
    return :queue_with_id(id, queue.name, queue.policy)
  }

  if saved.backoffs < @backoffs.size {
    at = saved.backoffs
    saved.backoffs += 1
    return :backoff(@backoffs.key_at(at), @backoffs.value_at(at))
  }

  if saved.messages >= @store.messages.size { return none }
  message = @store.messages.value_at(saved.messages)
  is_large = message.body.size > max_piece_size
  if is_large and saved.body_bytes < message.body.size {
    piece = message.body[saved.body_bytes..].first_items(max_piece_size)
    saved.body_bytes += piece.size
    return :body_piece(piece)
  }

  saved.messages += 1
  saved.body_bytes = 0
  if is_large { :message_without_body(message.with_body([])) } else { :message(message) }
}

pub Broker is state_machine.InRows {
  Row = Row

  fn each_row(self, save: fn(take Row)) {
    var saved = Progress {}
    while @row_after(edit saved) is some(row) { save(row) }
  }

  fn restore(edit self, row: Row) {
    if not @can_restore(row) { panic("the snapshot isn't of a state that the rules allow") }
    match row {
      :header(last_id, now) => {
        @last_id = last_id
        @now = now
      }
      :date_offset(offset) => @date_offset = offset
      :queue(name, policy) => @queues.add(QueueId(@queues.by_id.size), name, policy)
      :queue_with_id(id, name, policy) => @queues.add(id, name, policy)
      :backoff(queue, backoff) => @backoffs[queue] = backoff
      :message(message) => @store.put(message, @now)
      :body_piece(piece) => @body_being_restored.extend(piece)
      :message_without_body(message) => {
        var body = replace(edit @body_being_restored, [])
        body.shrink_to_fit()
        @store.put(message.with_body(body), @now)
      }
    }
  }
}

// Whether the broker's claims would still hold with this row.
fn Broker.can_restore(self, row: Row) -> Bool {
  match row {
    :header(_, now) => @store.messages.is_empty() and now <= end_of_time
    :queue(name, policy) => @can_restore_queue(QueueId(@queues.by_id.size), name, policy)
    :queue_with_id(id, name, policy) => @can_restore_queue(id, name, policy)
    :backoff(queue, _) => @queues.by_id.has(queue)
    :message(message) | :message_without_body(message) => not @store.messages.has(message.id)
      and is_known(message, @last_id, @queues)
      and (not message.is_visible(@now)
        or @policy_of(message.queue).allows_another_receive(message.receives))
    :date_offset(_) | :body_piece(_) => true
  }
}

fn Broker.can_restore_queue(self, id: QueueId, name: QueueName, policy: Policy) -> Bool {
  not @queues.by_id.has(id) and not @queues.has(name) and policy.limit?.dead_letter_queue != name
}

// ## The round trip

// Restores each row of a snapshot into a new broker, as a restart does. It's only here for its
// claims: the restore accepts every row, and nothing is lost or changed.
pub fn Broker.through_snapshot(self) -> Broker {
  claim result.now == @now and result.date_offset == @date_offset and result.last_id == @last_id
  claim identical(result.queues.by_id.entry_list(), @queues.by_id.entry_list())
  claim identical(result.backoffs.entry_list(), @backoffs.entry_list())
  claim identical(result.store.messages.entry_list(), @store.messages.entry_list())
  claim if is_whole(@queues) { is_whole(result.queues) }
  claim terminates
  claim never panics except [messages.one_more, sorted.SortedMap.count_one_more]

  var restored = Broker.new(), saved = Progress {}
  while @row_after(edit saved) is some(row) {
    invariant is_restored_so_far(self, restored, saved)
    decreases (
      Int(not saved.has_header),
      Int(saved.date_offset != @date_offset),
      @queues.by_id.size - saved.queues,
      @backoffs.size - saved.backoffs,
      @store.messages.size - saved.messages,
      (1 << 56) - saved.body_bytes,
    )

    prove every id, queue in restored.queues.by_id { @queues.by_id.get(id) == queue }
    prove if row is :queue(name, _) | :queue_with_id(_, name, _) { not restored.queues.has(name) }
    prove if restored.queues.by_id.size == @queues.by_id.size {
      every id, queue in @queues.by_id { restored.queues.by_id.get(id) == queue }
    }

    prove if row is :backoff(queue, _) { restored.queues.by_id.has(queue) }
    prove if row is :message(message) | :message_without_body(message) {
      is_known(message, restored.last_id, restored.queues)
        and restored.queues.by_id.get(message.queue) == @queues.by_id.get(message.queue)
    }

    prove if row is :message(message) | :message_without_body(message) {
      not restored.store.messages.has(message.id)
    }

    prove restored.can_restore(row)
    restored.restore(row)
  }

  restored
}

spec fn is_restored_so_far(whole: Broker, part: Broker, saved: Progress) -> Bool {
  queues = whole.queues.by_id.entry_list()
  backoffs = whole.backoffs.entry_list()
  all = whole.store.messages.entry_list()
  saved.queues <= queues.size
    and saved.backoffs <= backoffs.size
    and saved.messages <= all.size
    and part.date_offset == saved.date_offset
    and (if saved.has_header {
      part.now == whole.now and part.last_id == whole.last_id
    } else {
      saved.queues == 0 and saved.backoffs == 0 and saved.messages == 0 and saved.body_bytes == 0
    })
    and (saved.queues == queues.size or (saved.messages == 0 and saved.body_bytes == 0))
    and identical(part.queues.by_id.entry_list(), queues[..saved.queues])
    and identical(part.backoffs.entry_list(), backoffs[..saved.backoffs])
    and identical(part.store.messages.entry_list(), all[..saved.messages])
    and part.body_being_restored.size == saved.body_bytes
    and (saved.body_bytes == 0
      or (saved.messages < all.size
        and all[saved.messages].value.body.size > max_piece_size
        and part.body_being_restored.is_prefix_of(all[saved.messages].value.body)))
}
