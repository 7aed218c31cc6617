// A receiver is told EMPTY only if its queue had no visible message at some moment while it asked.
import random { Rng }
import sim
import tasks
import server/scenarios { send_sigterm, set_disk_fault, wait, write_bytes }
import ./client { Timed, ask, ask_timed, parse_message, receive, send, with_server }

with scenarios

// Runs a scenario with 200 messages in "jobs" and none in "idle".
fn with_backlog(scenario: fn()) {
  with_server(() => {
    for queue in ["jobs", "idle"] { expect ask("operator", "QUEUE {queue} 600000") == "OK" }
    for id in 1..=200 { expect send("jobs", "x") == "OK {id}" }
    scenario()
  })
}

fn is_message_or_unavailable(reply: Str) -> Bool {
  parse_message(reply) is not none or reply == "ERR unavailable"
}

test "a receiver whose turn doesn't come in time is refused, and can ask again" {
  with_backlog(() => {
    set_disk_fault(:slow(20ms))
    request = each("RECEIVE jobs", "RECEIVE jobs 500")
    replies = tasks.map_index(150, i => {
      if i == 0 { return ask_timed("worker 0", "RECEIVE jobs 20000").reply }
      wait(1ms)
      ask_timed("worker {i}", request).reply
    })

    for reply in replies { expect is_message_or_unavailable(reply) }
    refused = replies.count(reply => reply == "ERR unavailable")
    expect refused > 0
    expect ask("operator", "STATS jobs") == "OK {50 + refused} {150 - refused} 600000"
    for i, reply in replies {
      if reply != "ERR unavailable" { continue }
      expect not write_bytes("worker {i}", "", 1ms).is_closed()
      _ = receive("worker {i}", "jobs")
    }
  })
}

test "a receiver on an idle, empty queue is told EMPTY as soon as its wait is over" {
  with_server(() => {
    expect ask("ann", "QUEUE idle 1000") == "OK"
    patience_ms = each(0, 1, 500)
    call = ask_timed("ann", "RECEIVE idle {patience_ms}")
    expect call.reply == "EMPTY"
    expect patience_ms <= call.took_ms() <= patience_ms + 10  // A round trip takes about 5 ms.
  })
}

test "a shutdown tells a receiver EMPTY only if its queue was" {
  with_backlog(() => {
    set_disk_fault(:slow(20ms))
    (replies, idle, _) = tasks.all(
      () => tasks.map_index(150, i => ask_timed("worker {i}", "RECEIVE jobs 20000").reply),
      () => ask_timed("idler", "RECEIVE idle 20000").reply,
      () => {
        wait(500ms)
        send_sigterm()
      },
    )

    expect idle == "EMPTY"
    for reply in replies { expect is_message_or_unavailable(reply) }
    expect replies.has("ERR unavailable")
  })
}

test "a receiver that comes to an empty queue as the server stops is told EMPTY" {
  with_server(() => {
    for queue in ["jobs", "idle"] { expect ask("operator", "QUEUE {queue} 1000") == "OK" }
    second = each("RECEIVE idle", "RECEIVE idle 20000", "RECEIVE jobs 20000")
    expect write_bytes("ann", "RECEIVE jobs 20000\n{second}\n", 10ms).bytes().is_empty()
    send_sigterm()
    expect write_bytes("ann", "", 1s).bytes() == "EMPTY\nEMPTY\n"
  })
}

test "a receiver that waited on an empty queue is told EMPTY, even if messages have come since" {
  with_server(() => {
    expect ask("operator", "QUEUE jobs 600000") == "OK"
    set_disk_fault(:slow(600ms))
    (replies, _) = tasks.all(
      () => tasks.map_index(10, i => ask_timed("worker {i}", "RECEIVE jobs 2000").reply),
      () => {
        wait(100ms)
        tasks.map_index(10, i => ask("producer {i}", "SEND jobs 1\nx"))
      },
    )

    for reply in replies { expect parse_message(reply) is not none or reply == "EMPTY" }
    expect replies.has("EMPTY")
  })
}

// ## Drawn crowds, judged only by what the clients were told, and when

const timeout_ms = 600_000

// Once its wait is over, a receiver gives those ahead of it this much longer.
const grace_ms = 1000

type Request = receive(patience_ms: Int) | send

// Returns each request, with when to make it.
fn random_crowd(edit rng: Rng) -> List<(Duration, Request)> {
  var crowd = List<(Duration, Request)>()
  for _ in 0..rng.below(2) * rng.below(20) { crowd.push((1ms * rng.below(2000), :send)) }
  for _ in 0..1 + rng.below(40) {
    patience_ms = [0, 0, 1, 500, 20_000][rng.below(5)]
    crowd.push((1ms * rng.below(2000), :receive(patience_ms)))
  }

  crowd
}

// Whether this request may have taken a message by then. A reply's time says when its timeout
// began.
fn may_have_received_by(call: Timed, ms: Int) -> Bool {
  held = parse_message(call.reply)
    else return call.reply is "" | "ERR outcome_unknown" and call.asked_at <= ms

  call.answered_at + held.ms_left - timeout_ms <= ms
}

test "I'm told EMPTY only if my queue had no visible message while I was asking" (seed: u32) {
  var rng = random.new(seed)
  backlog = rng.below(2) * rng.below(40)
  sync_time = [20ms, 100ms, 400ms, 1500ms][rng.below(4)]
  stop_after = if rng.below(3) == 0 { 1ms * rng.below(3000) } else { 1m }
  crowd = random_crowd(edit rng)
  with_server(() => {
    expect ask("operator", "QUEUE jobs {timeout_ms}") == "OK"
    for id in 1..=backlog { expect send("jobs", "x") == "OK {id}" }
    set_disk_fault(:slow(sync_time), optional: true)
    stops_at = Sim.now() + stop_after.ms()
    (calls, _) = tasks.all(
      () => tasks.map_index(crowd.size, i => {
        (delay, request) = crowd[i]
        wait(delay)
        (
          request,
          ask_timed("client {i}", match request {
            :receive(patience_ms) => "RECEIVE jobs {patience_ms}"
            :send => "SEND jobs 1\nx"
          }),
        )
      }),
      () => {
        wait(stop_after)
        send_sigterm()
      },
    )

    sends = calls.filter(((request, _)) => request is :send).map(((_, call)) => call)
    receives = calls.filter(((request, _)) => request is not :send).map(((_, call)) => call)
    for (request, call) in calls {
      :receive(patience_ms) = request else continue
      if call.reply == "EMPTY" {
        // Each message that was confirmed before I asked had been taken by the time that I was
        // told.
        sent =
          sends.count(other => other.reply.starts_with("OK") and other.answered_at <= call.asked_at)
        expect receives.count(other => may_have_received_by(other, call.answered_at))
          >= backlog + sent
      } else if parse_message(call.reply) is none and call.answered_at < stops_at {
        // Nor am I turned away before my time, or from a queue that nothing was ever sent to.
        expect call.reply == "ERR unavailable" and call.took_ms() >= patience_ms + grace_ms
        expect backlog + sends.size > 0
      }
    }
  })
}
