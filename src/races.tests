// Clients that act at the same time, in many orders, and through crashes and a failing disk.
import concurrency_check { Call }
import sim
import tasks
import server/scenarios { power_loss, start, wait }
import ./client { ask, ask_once, parse_message, receive, send, with_server }
import ./model { Model, Rules, Step, model_secret }

with scenarios

// ## Some order explains the replies

const pace = concurrency_check.Timing { gaps: [0s, 1ms, 3ms] }

fn record(caller: Str, step: Step, request: Str) -> Call<Step, Text> {
  concurrency_check.call(step, pace, _ => ask(caller, request))
}

// Receives a message, and deletes it if there was one.
fn receive_and_delete(caller: Str, patience_ms: Int) -> List<Call<Step, Text>> {
  first = record(caller, :receive("jobs"), "RECEIVE jobs {patience_ms}")
  reply = first.result else panic("these callers never give up")
  held = parse_message(reply) else return [first]
  [first, record(caller, :delete(held.id, held.receives), "DELETE {held.handle}")]
}

fn with_model_secret(reply: Str) -> Text {
  held = parse_message(reply) else return reply
  reply.replace(held.handle.last_bytes(model_secret.size), model_secret)
}

// Fails the test unless the model gives the same replies in some order, and then the same counts.
fn expect_some_order(first: Model, histories: List<List<Call<Step, Text>>>) {
  last = record("operator", :stats("jobs"), "STATS jobs")
  calls = concurrency_check.merge(histories + [[last]])
  violation = concurrency_check.find_violation(first, calls, (expected, call) => {
    reply = call.result else panic("these callers never give up")
    lag = parse_message(reply).map(held => 600_000 - held.ms_left) else 0
    0 <= lag <= call.end_ms - call.start_ms
      and expected.run(call.request, lag) == with_model_secret(reply)
  })

  expect violation is none
}

test "sends, receives and a late worker's delete behave as if they came one at a time" {
  with_server(() => {
    // Message 1 has timed out, and its worker is about to delete it. No other timeout will pass.
    expect ask("operator", "QUEUE jobs 1000") == "OK"
    expect send("jobs", "old") == "OK 1"
    late = receive("late", "jobs")
    expect ask("operator", "QUEUE jobs 600000") == "OK"
    wait(1s)

    var first = Model {}
    _ = first.run(:configure("jobs", Rules { timeout: 1000 }))
    _ = first.run(:send("jobs", "old", none))
    _ = first.run(:receive("jobs"))
    _ = first.run(:configure("jobs", Rules { timeout: 600_000 }))
    first.now += 1000

    histories = simulate(only: [], () => tasks.map_index(5, i => match i {
      0 => [record("late", :delete(1, 1), "DELETE {late.handle}")]
      1 => [record("producer", :send("jobs", "new", none), "SEND jobs 3\nnew")]
      2 => receive_and_delete("waiting worker", 2000)
      else => receive_and_delete("worker {i}", 0)
    }))

    expect_some_order(first, histories)
  })
}

test "two releases, a delete and a receive of one message behave as if they came one at a time" {
  with_server(() => {
    expect ask("operator", "QUEUE jobs 600000") == "OK"
    expect send("jobs", "old") == "OK 1"
    held = receive("ann", "jobs")

    var first = Model {}
    _ = first.run(:configure("jobs", Rules { timeout: 600_000 }))
    _ = first.run(:send("jobs", "old", none))
    _ = first.run(:receive("jobs"))

    histories = simulate(only: [], () => tasks.map_index(4, i => match i {
      0 => [record("at once", :release(1, 1, none), "RELEASE {held.handle}")]
      1 => [record("for later", :release(1, 1, 600_000), "RELEASE {held.handle} 600000")]
      2 => [record("finisher", :delete(1, 1), "DELETE {held.handle}")]
      else => receive_and_delete("worker", 0)
    }))

    expect_some_order(first, histories)
  })
}

test "a removal, a send, a receive and new settings behave as if they came one at a time" {
  with_server(() => {
    expect ask("operator", "QUEUE jobs 600000") == "OK"
    var first = Model {}
    _ = first.run(:configure("jobs", Rules { timeout: 600_000 }))
    limited = Rules { timeout: 1000, max_receives: 1, dead_letter_queue: "jobs" }

    histories = simulate(only: [], () => tasks.map_index(5, i => match i {
      0 => [record("remover", :remove("jobs"), "REMOVE jobs")]
      1 => [record("producer", :send("jobs", "new", none), "SEND jobs 3\nnew")]
      2 => [record("maker", :configure("jobs", Rules { timeout: 600_000 }), "QUEUE jobs 600000")]
      3 => [record("neighbor", :configure("mail", limited), "QUEUE mail 1000 1 jobs")]
      else => receive_and_delete("waiting worker", 2000)
    }))

    expect_some_order(first, histories)
  })
}

// ## Nothing is lost or copied

// Deletes every message in the queue, and returns their bodies.
fn drain(queue: Str) -> List<Text> {
  var bodies = List<Text>()
  loop {
    reply = ask("drainer", "RECEIVE {queue}")
    if reply == "EMPTY" { return bodies }
    held = parse_message(reply) else panic("expected a message, but got {reply}")
    expect ask("drainer", "DELETE {held.handle}") == "OK"
    bodies.push(held.body)
  }
}

test "whatever fails, each confirmed message is in exactly one queue until it's deleted" {
  with_server(() => {
    expect ask("operator", "QUEUE dead 1000") == "OK"
    expect ask("operator", "QUEUE jobs 1000 1 dead") == "OK"
    for body in ["poison", "finished"] { expect send("jobs", body).starts_with("OK") }
    _ = receive("ann", "jobs")
    held = receive("bob", "jobs")

    (deleted, sent, redriven) = simulate(() => {
      (deleted, sent) = tasks.all(
        () => ask_once("bob", "DELETE {held.handle}"),
        () => ask_once("producer", "SEND jobs 3\nnew"),
      )
      wait(1s)  // Ann's message becomes a dead letter.
      (deleted, sent, ask_once("operator", "REDRIVE dead"))
    })

    wait(2s)
    power_loss()
    start([])
    (in_jobs, in_dead) = (drain("jobs"), drain("dead"))
    found = in_jobs + in_dead
    expect found.count(body => body == "poison") == 1
    expect possible_effects(sent).has(found.count(body => body == "new"))
    expect possible_effects(deleted).has(1 - found.count(body => body == "finished"))
    if redriven.starts_with("OK") and redriven != "OK 0" { expect in_jobs.has("poison") }
  })
}

// Returns how many times the worker was given a message.
fn keep_releasing(worker: Str) -> Int {
  var count = 0
  for _ in 0..3 {
    held = parse_message(ask_once(worker, "RECEIVE jobs 1000")) else continue
    count += 1
    _ = ask_once(worker, "RELEASE {held.handle}")
  }

  count
}

test "whatever fails, a message that's always released is received at most N times, and kept" {
  with_server(() => {
    expect ask("operator", "QUEUE dead 1000") == "OK"
    expect ask("operator", "QUEUE jobs 1000 3 dead") == "OK"
    expect ask("operator", "BACKOFF jobs 200 700") == "OK"
    expect send("jobs", "poison") == "OK 1"
    receives = simulate(() => tasks.map_index(2, i => keep_releasing("worker {i}"))).sum()

    wait(2s)
    power_loss()
    start([])
    (in_jobs, in_dead) = (drain("jobs"), drain("dead"))
    expect in_jobs + in_dead == ["poison"]
    expect receives + in_jobs.size <= 3
    if Sim.fault_count() == 0 { expect receives == 3 }
  })
}

test "whatever fails, a confirmed removal lasts, and takes no confirmed message with it" {
  with_server(() => {
    for queue in ["jobs", "mail"] { expect ask("operator", "QUEUE {queue} 1000") == "OK" }
    expect ask("operator", "BACKOFF jobs 200 700") == "OK"
    expect send("mail", "letter") == "OK 1"
    (removal_delay, send_delay) = each((0ms, 10ms), (10ms, 0ms))

    (removed, sent) = simulate(
      () => tasks.all(
        () => {
          wait(removal_delay)
          ask_once("operator", "REMOVE jobs")
        },
        () => {
          wait(send_delay)
          ask_once("producer", "SEND jobs 3\nnew")
        },
      )
    )

    wait(2s)
    power_loss()
    start([])
    is_gone = ask("later", "STATS jobs") == "ERR no_queue"
    expect possible_effects(removed).has(Int(is_gone))
    expect ask("later", "QUEUE jobs 1000") == "OK"
    expect ask("later", "BACKOFF jobs") == if is_gone { "OK 0 0" } else { "OK 200 700" }
    expect possible_effects(sent).has(drain("jobs").size)
    expect drain("mail") == ["letter"]
  })
}

// How many times a request that got this reply may have taken effect.
fn possible_effects(reply: Str) -> List<Int> {
  if reply.starts_with("OK") { return [1] }
  if reply is "" | "ERR outcome_unknown" { [0, 1] } else { [0] }
}
