// Compares the commands with the model, over long runs of random steps.
import codec
import random { Rng }
import server/state_machine { InRows }
import ./model { Model, Rules, Step, model_secret, rules_text }
import ./protocol
import ./refusal

const queue_names: List<Text> = ["a", "b", "c"]

fn random_queue(edit rng: Rng) -> Text { queue_names[rng.below(queue_names.size)] }

// Returns an id and a serial number, which are usually those of a message's latest handle.
fn random_handle(edit rng: Rng, expected: Model) -> (Int, Int) {
  item = rng.choice(expected.items) else return (rng.below(expected.sent + 2), 1)
  (item.id, if rng.below(3) == 0 { rng.below(item.serial + 2) } else { item.serial })
}

fn random_delay(edit rng: Rng) -> Int? {
  if rng.below(2) == 0 { none } else { rng.below(8) }
}

fn random_step(edit rng: Rng, expected: Model) -> Step {
  (queue, timeout) = (random_queue(edit rng), 1 + rng.below(6))
  (id, serial) = random_handle(edit rng, expected)
  match rng.below(33) {
    0 => :configure(queue, Rules { timeout })
    1..=3 => {
      max_receives = 1 + rng.below(3)
      :configure(queue, Rules { timeout, max_receives, dead_letter_queue: random_queue(edit rng) })
    }
    4..=6 => :send(queue, "body {expected.sent}", random_delay(edit rng))
    7..=8 => :delete(id, serial)
    9..=10 => :extend(id, serial, timeout)
    11 => :redrive(queue)
    12 => :stats(queue)
    13..=14 => :delayed(queue)
    15..=18 => :release(id, serial, random_delay(edit rng))
    19..=20 => {
      first = rng.below(3)
      :set_backoff(queue, first, first + rng.below(8))
    }
    21 => :backoff(queue)
    22..=23 => :remove(queue)
    else => :receive(queue)
  }
}

fn optional_word(number: Int?) -> Text { number.map(given => " {given}") else "" }

fn request_line(step: Step) -> Text {
  match step {
    :configure(queue, rules) => "QUEUE {queue} {rules_text(rules)}"
    :remove(queue) => "REMOVE {queue}"
    :set_backoff(queue, first, longest) => "BACKOFF {queue} {first} {longest}"
    :backoff(queue) => "BACKOFF {queue}"
    :send(queue, body, delay) => "SEND {queue} {body.size}{optional_word(delay)}"
    :receive(queue) => "RECEIVE {queue}"
    :delete(id, serial) => "DELETE {id}.{serial}.{model_secret}"
    :extend(id, serial, timeout) => "EXTEND {id}.{serial}.{model_secret} {timeout}"
    :release(id, serial, delay) => "RELEASE {id}.{serial}.{model_secret}{optional_word(delay)}"
    :redrive(queue) => "REDRIVE {queue}"
    :stats(queue) => "STATS {queue}"
    :delayed(queue) => "DELAYED {queue}"
  }
}

// Handles a step as the server does, but with no connection or disk. Its reply takes `lag`.
fn reply_to(edit state: Broker, step: Step, now: Moment, lag: Duration) -> protocol.Reply {
  action: Action = match protocol.parse(request_line(step)) else panic("each step is well formed") {
    :configure(queue, policy) => :configure(queue, policy)
    :remove(queue) => :remove(queue)
    :set_backoff(queue, backoff) => :set_backoff(queue, backoff)
    :backoff(queue) =>
      return protocol.backoff_reply(state.backoff(queue) else fail refusal.Refusal.no_queue)
    :send(queue, _, delay) => {
      :send(_, body, _) = step else panic("only a send is parsed as one")
      :send(queue, Frozen.of(copy body.bytes), delay)
    }
    :receive(queue, _) => :receive(queue, uuid.nil)
    :delete(handle) => :delete(handle)
    :extend(handle, timeout) => :extend(handle, timeout)
    :release(handle, delay) => :release(handle, delay)
    :redrive(queue) => :redrive(queue)
    :stats(queue) => {
      _ = execute(edit state, Command { now, action: :pass_time })
      return protocol.stats_reply(state.stats(queue) else fail refusal.Refusal.no_queue)
    }
    :delays(queue) => {
      _ = execute(edit state, Command { now, action: :pass_time })
      delays = state.delays(queue) else fail refusal.Refusal.no_queue
      return protocol.delays_reply(delays, now + lag)
    }
  }

  precheck(state, Command { now, action })
  protocol.answer_reply(execute(edit state, Command { now, action }), now + lag)
}

fn through_snapshot(state: Broker) -> Broker {
  var restored = Broker.new()
  state.each_row(row => {
    restored.restore(bytes.try_decode<broker.Row>(bytes.encode(row)) else panic("it reads back"))
  })

  restored
}

fn compare_with_model(seed: u32, next_step: fn(edit Rng, Model) -> Step) {
  var rng = random.new(seed), state = Broker.new(), expected = Model {}
  for _ in 0..200 {
    expected.now += rng.below(2)
    if rng.below(20) == 0 { state = through_snapshot(state) }
    step = next_step(edit rng, expected)
    lag = rng.below(2) * rng.below(8)
    reply = reply_to(edit state, step, Moment.from_ms(expected.now), 1ms * lag) catch e {
      protocol.refusal_reply(e)
    }

    text = if reply.body is some(body) { "{reply.line}{body.utf8_lossy()}\n" } else { reply.line }
    expect text == "{expected.run(step, lag)}\n"
  }
}

test "the commands agree with the model, with or without snapshots between them" (seed: u32) {
  compare_with_model(seed, random_step)
}

// Keeps to one message at a time, so that queues are often out of use.
fn random_quiet_step(edit rng: Rng, expected: Model) -> Step {
  match rng.below(8) {
    0 => :remove(random_queue(edit rng))
    1 => :configure(random_queue(edit rng), Rules { timeout: 1 })
    else => {
      step = random_step(edit rng, expected)
      item = expected.items.first() else return step
      if step is :send(_, _, _) { :delete(item.id, item.serial) } else { step }
    }
  }
}

test "the commands agree with the model while queues come and go" (seed: u32) {
  compare_with_model(seed, random_quiet_step)
}

test "a snapshot keeps large bodies apart, and a queue that's older than its dead-letter queue" {
  var state = Broker.new()
  limit = queue_policy.ReceiveLimit { max_receives: 1, dead_letter_queue: "dead" }
  for name in ["jobs", "dead"] { state.configure(name, Policy { timeout: 1s }) }
  state.configure("jobs", Policy { timeout: 1s, limit })
  for size in [200_000, 65_536, 65_537, 0] {
    _ = state.send("jobs", Frozen.of(List.filled_by(size, i => u8(i % 251))), 0s)
  }

  held = state.receive("jobs", uuid.nil)
  var restored = through_snapshot(state)
  for _ in 0..3 {
    expect restored.receive("jobs", uuid.nil) == state.receive("jobs", uuid.nil)
  }

  restored.advance_to(Moment.epoch() + 1s)
  expect restored.receive("dead", uuid.nil).body == held.body
}

test "a snapshot's queues keep their ids, whether the rows give them or not" {
  (dead, jobs, mail) = (Policy { timeout: 1s }, Policy { timeout: 2s }, Policy { timeout: 3s })
  backoff = Backoff { first: 10ms, longest: 20ms }
  id = messages.QueueId(each(1, 7))
  var state = Broker.new()
  for row in [
    broker.Row.header(MessageId(1), Moment.epoch()),
    :queue("dead", dead),
    if Int(id) == 1 { :queue("jobs", jobs) } else { :queue_with_id(id, "jobs", jobs) },
    :backoff(id, backoff),
    :message(Message(MessageId(1), Frozen.of(List<u8>()), id, Moment.epoch())),
  ] {
    state.restore(row)
  }

  state.configure("mail", mail)
  state = through_snapshot(state)
  expect state.stats("dead") == Stats { visible: 0, hidden: 0, policy: dead }
  expect state.stats("jobs") == Stats { visible: 1, hidden: 0, policy: jobs }
  expect state.stats("mail") == Stats { visible: 0, hidden: 0, policy: mail }
  expect state.backoff("jobs") == backoff and state.backoff("mail") == queue_policy.no_backoff
}

fn run_at(edit state: Broker, ms: Int, action: Action) -> Answer {
  execute(edit state, Command { now: Moment.from_ms(ms), action })
}

test "a command whose time is behind the last one's doesn't get a shorter timeout" {
  var state = Broker.new()
  _ = run_at(edit state, 100, :configure("jobs", Policy { timeout: 10ms }))
  _ = run_at(edit state, 100, :send("jobs", Frozen.of(List<u8>()), 0s))
  _ = run_at(edit state, 0, :receive("jobs", uuid.nil))
  expect run_at(edit state, 109, :receive("jobs", uuid.nil)) fails :empty
  expect run_at(edit state, 110, :receive("jobs", uuid.nil)) is :received(_)
}

test "there can be 10,000 queues, and their policies can still be changed" {
  var state = Broker.new()
  policy = Policy { timeout: 1s }
  for i in 0..10_000 { state.configure("queue-{i}", policy) }
  expect state.configure("another", policy) fails :too_many_queues
  state.configure("queue-0", Policy { timeout: 2s })
}

test "a removed queue doesn't count toward the 10,000" {
  var state = Broker.new()
  policy = Policy { timeout: 1s }
  for i in 1..=10_000 { state.configure("run{i}", policy) }
  state.remove_queue("run1")
  state = through_snapshot(state)
  state.configure("spare", policy)
  expect state.configure("run1", policy) fails :too_many_queues
}

test "even at the last possible date, a received message is hidden" {
  var state = Broker.new()
  last_date = Moment.checked_from_micros(1 << 59) else panic("it's in a Moment's range")
  expect last_date + 1s == last_date
  for action in [
    Action.configure("dead", Policy { timeout: 1s }),
    :configure("jobs", Policy {
      timeout: 1s,
      limit: queue_policy.ReceiveLimit { max_receives: 1, dead_letter_queue: "dead" },
    }),
    :send("jobs", Frozen.of(List<u8>()), 0s),
    :receive("jobs", uuid.nil),
  ] {
    _ = execute(edit state, Command { now: last_date, action })
  }

  expect execute(edit state, Command {
    now: last_date,
    action: :receive("jobs", uuid.nil),
  }) fails :empty

  expect state.stats("jobs")?.hidden == 1  // It hasn't left as a dead letter.
}

test "each command is read back, whether this build or an earlier one logged it" {
  handle = Handle { message: MessageId(1), serial: 2, secret: uuid.nil }
  body = Frozen.of(copy "hi".bytes)

  // An earlier build wrote these bytes. Each command began with the same times.
  times = "833fa646b29bea19581b198813"
  cases: List<(Action, Text)> = [
    (:configure("q", Policy { timeout: 1s }), "c2fb214171827e14eeeb1a40420fe0"),
    (:send("q", body, 0s), "c2ceba4171426869"),
    (:send("q", body, 2s), "c3eade41714268691a80841e"),
    (:receive("q", uuid.nil), "c275384171620000"),
    (:delete(handle), "c18823836d0fb416162c6200000201"),
    (:extend(handle, 1s), "c234d3836d0fb416162c62000002011a40420f"),
    (:release(handle, 2s), "c248be836d0fb416162c62000002011a80841e"),
    (:set_backoff("q", Backoff { first: 1s, longest: 2s }), "c24035417182bb4bc0901a80841e1a40420f"),
    (:remove("q"), "c16fce4171"),
    (:redrive("q"), "c11b4f4171"),
    (:pass_time, "c0d295"),
  ]
  for (action, hex) in cases {
    command = Command { now: Moment.from_ms(5), date_offset: 7ms, action }
    logged = codec.from_hex(times + hex) else panic("it's hexadecimal")
    expect bytes.try_decode<Command>(logged) == command
    expect bytes.try_decode<Command>(bytes.encode(command)) == command
  }
}
