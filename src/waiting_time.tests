// When a receiver may be told EMPTY, in drawn crowds that keep a slow disk busy. It's judged only
// by what the clients were told, and when.
import random { Rng }
import sim
import tasks
import server/scenarios { set_disk_fault, wait }
import ./client { ask, ask_timed, with_server }

with scenarios

const sync_time = 10ms

// A receiver may be behind the delivery of a few messages, and each takes a try of two syncs.
const max_messages = 4
const max_lateness_ms = 200

type Request = receive(patience_ms: Int) | send | send_elsewhere

fn random_count(edit rng: Rng) -> Int {
  if rng.below(3) == 0 { rng.below(10) } else { 150 }
}

// Returns each request, with when to make it.
fn random_crowd(edit rng: Rng) -> List<(Duration, Request)> {
  var crowd = List<(Duration, Request)>()
  if rng.below(2) == 0 { crowd.push((0s, :receive(1000))) }

  // The messages come close together, and a poll comes at about the time that they're confirmed.
  sent_at = 1ms * rng.below(400)
  for _ in 0..rng.below(max_messages + 1) { crowd.push((sent_at + 1ms * rng.below(5), :send)) }
  crowd.push((sent_at + 1ms * rng.below(40), :receive(0)))

  for _ in 0..random_count(edit rng) { crowd.push((1ms * rng.below(400), :send_elsewhere)) }
  for _ in 0..random_count(edit rng) {
    patience_ms = [0, 0, 0, 1, 30, 500][rng.below(6)]
    crowd.push((1ms * rng.below(400), :receive(patience_ms)))
  }

  crowd
}

fn request_text(request: Request) -> Text {
  match request {
    :receive(patience_ms) => "RECEIVE jobs {patience_ms}"
    :send => "SEND jobs 1\nx"
    :send_elsewhere => "SEND other 1\nx"
  }
}

test "a receiver is told EMPTY as its wait ends, and only if no message is left" (seed: u32) {
  with_server(() => {
    for queue in ["jobs", "other"] { expect ask("operator", "QUEUE {queue} 600000") == "OK" }
    set_disk_fault(:slow(sync_time), optional: true)
    var rng = random.new(seed)
    crowd = random_crowd(edit rng)
    history = tasks.map_index(crowd.size, i => {
      (delay, request) = crowd[i]
      wait(delay)
      (request, ask_timed("client {i}", request_text(request)))
    })

    sends = history.filter(((request, _)) => request is :send).map(((_, call)) => call)
    deliveries = history.map(((_, call)) => call).filter(call => call.reply.starts_with("MESSAGE"))
    for (request, call) in history {
      :receive(patience_ms) = request else continue
      lateness_ms = call.took_ms() - patience_ms
      expect lateness_ms <= max_lateness_ms
      if deliveries.has(call) { continue }
      expect call.reply == "EMPTY" and lateness_ms >= 0

      // Each message that was confirmed before it asked has gone to someone else.
      sent = sends.count(other => other.answered_at <= call.asked_at)
      expect deliveries.count(other => other.asked_at <= call.answered_at) >= sent
    }
  })
}
