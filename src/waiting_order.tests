// Compares the server's lines of receivers with plain lists, over drawn mixes of waits, hang-ups,
// timeouts, sends and redrives.
//
// A step is taken at the start of each second. Messages time out in the next 300 ms, waits end at
// 500 ms, and replies are read at 700 ms. So none of those tie, and there's one right answer.
import random { Rng }
import sim
import tasks
import server/scenarios { close, write_bytes }
import ./client { ask, parse_message, wait_until, with_server }
import ./model { Model, Rules }

with scenarios

const jobs_rules = Rules { timeout: 2100, max_receives: 3, dead_letter_queue: "dead" }
const dead_rules = Rules { timeout: 600_000 }

type Step =
  | receive(queue: Text, patience_ms: Int)
  | send(count: Int)
  | send_beside_newcomer(patience_ms: Int)
  | hang_up(receiver: Text)
  | redrive
  | idle

data Waiter { name: Text, queue: Text, gives_up_at: Int }

// What the receivers should be told, with one list for those who are waiting.
type Expected {
  queues: Model = Model {},
  line: List<Waiter> = [],
  replies: Map<Text, Text> = Map(),
}

// Leaves out a handle's secret.
fn summary(reply: Str) -> Text {
  received = parse_message(reply) else return reply
  "message {received.id}, receive {received.receives}"
}

fn Expected.join(edit self, name: Str, queue: Str, patience_ms: Int) {
  @line.push(Waiter { name, queue, gives_up_at: @queues.now + patience_ms })
}

fn Expected.serve_in_order(edit self) {
  for waiter in replace(edit @line, []) {
    reply = @queues.run(:receive(waiter.queue))
    if reply == "EMPTY" and waiter.gives_up_at > @queues.now {
      @line.push(waiter)
    } else {
      @replies[waiter.name] = summary(reply)
    }
  }
}

// Takes a step, and lets the rest of its second pass.
fn Expected.run_second(edit self, step: Step, name: Str) {
  match step {
    :receive(queue, patience_ms) => @join(name, queue, patience_ms)
    :send(count) => for _ in 0..count { _ = @queues.run(:send("jobs", "x", none)) }
    :send_beside_newcomer(patience_ms) => {
      @join(name, "jobs", patience_ms)
      _ = @queues.run(:send("jobs", "x", none))
    }
    :hang_up(receiver) => @line.retain(waiter => waiter.name != receiver)
    :redrive => _ = @queues.run(:redrive("dead"))
    :idle => {}
  }

  for _ in 0..10 {
    @serve_in_order()
    @queues.now += 100
  }
}

fn random_step(edit rng: Rng, line: [Waiter]) -> Step {
  patience_ms = 500 + 1000 * rng.below(16)
  match rng.below(20) {
    0..=8 => :receive("jobs", patience_ms)
    9 => :receive("jobs", 0)
    10 => :receive("dead", patience_ms)
    11 => :send(1 + rng.below(3))
    12..=13 => :send_beside_newcomer(patience_ms)
    14..=16 => if rng.choice(line) is some(waiter) { :hang_up(waiter.name) } else { :idle }
    17 => :redrive
    else => :idle
  }
}

// Writes a request, and returns what has come soon after.
fn exchange(connection: Str, request: Str) -> Text {
  write_bytes(connection, request, 50ms).bytes().utf8_lossy()
}

// Takes a step on the server, and returns what the new receiver has been told so far, if any.
fn take_on_server(step: Step, name: Str) -> Text {
  match step {
    :receive(queue, patience_ms) => return exchange(name, "RECEIVE {queue} {patience_ms}\n")
    :send(count) => _ = tasks.map_index(count, i => exchange("producer {i}", "SEND jobs 1\nx\n"))
    :send_beside_newcomer(patience_ms) => {
      return tasks.all(
        () => exchange(name, "RECEIVE jobs {patience_ms}\n"),
        () => exchange("producer 0", "SEND jobs 1\nx\n"),
      ).0
    }
    :hang_up(receiver) => close(receiver)
    :redrive => _ = exchange("operator", "REDRIVE dead\n")
    :idle => {}
  }

  ""
}

// Takes a step on both, and expects each receiver to have its reply, or still to have none.
fn compare_step(edit expected: Expected, step: Step, newcomer: Str, start: Int) {
  expected.run_second(step, newcomer)
  wait_until(start)
  early_reply = take_on_server(step, newcomer)

  wait_until(start + 700)
  var replies = replace(edit expected.replies, Map())
  for waiter in expected.line { replies[waiter.name] = "" }
  heard = tasks.map(replies.keys(), name => {
    reply = (if name == newcomer { early_reply } else { "" }) + exchange(name, "")
    (copy name, summary(reply.trim_suffix("\n")))
  })

  expect Map.of_pairs(heard) == replies
}

test "receivers are served in the order that they began waiting, in any mix of events" (seed: u32) {
  with_server(() => {
    var rng = random.new(seed), expected = Expected {}
    for (queue, rules) in [("dead", dead_rules), ("jobs", jobs_rules)] {
      expect ask("operator", "QUEUE {queue} {model.rules_text(rules)}") == "OK"
      _ = expected.queues.run(:configure(queue, rules))
    }

    start = Sim.now()
    sim.set_max_delay(1ms)
    simulate(only: [], () => {
      for second in 0..40 {
        step = random_step(edit rng, expected.line)
        compare_step(edit expected, step, "receiver {second}", start + 1000 * second)
      }
    })
  })
}
