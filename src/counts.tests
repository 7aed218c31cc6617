// STATS and DELAYED allow for every timeout and delay that had ended when they were asked.
import random { Rng }
import sim
import tasks
import server/scenarios { kill, set_disk_fault, start, wait }
import ./client {
  Timed, ask, ask_timed, message_in, numbers_in, receive, send, send_later, wait_until, with_server,
}

with scenarios

fn with_queues(scenario: fn()) {
  with_server(() => {
    for settings in ["lost 60000", "quick 2000 1 lost", "calm 2000", "bulk 60000"] {
      expect ask("operator", "QUEUE {settings}") == "OK"
    }

    scenario()
  })
}

test "the first counts after a crash allow for the time that the server was down" {
  with_queues(() => {
    for id in 1..=10 { expect send("bulk", "x".repeat(1 << 20)) == "OK {id}" }
    expect send("quick", "p") == "OK 11"
    _ = receive("ann", "quick")
    expect send_later("calm", "q", 1000) == "OK 12"
    kill()
    wait(3s)
    set_disk_fault(:slow(each(0ms, 100ms)), optional: true)
    start([])
    replies = tasks.map(["STATS lost", "DELAYED calm"], request => ask(request, request))
    expect replies == ["OK 1 0 60000", "OK 0 0"]
  })
}

test "counts allow for a timeout that ended while the disk was busy" {
  with_queues(() => {
    set_disk_fault(:slow(300ms))
    expect send("quick", "r") == "OK 1"
    receipt = ask_timed("ann", "RECEIVE quick")
    ends_at = receipt.answered_at + message_in(receipt).ms_left
    wait_until(ends_at - 50)
    (_, stats) = tasks.all(
      () => send("calm", "s"),
      () => {
        wait_until(ends_at + 150)
        ask("operator", "STATS lost")
      },
    )

    expect stats == "OK 1 0 60000"
  })
}

test "on a full disk counts still answer, and they're right once there's room" {
  with_queues(() => {
    expect send("quick", "r") == "OK 1" and send_later("calm", "s", 2000) == "OK 2"
    _ = receive("ann", "quick")
    set_disk_fault(:full)
    wait(each(2s, 2500ms, 1m))
    if each(false, true) {
      kill()
      start([])
    }

    expect ask("monitor", "STATS lost") == "OK 0 0 60000"
    expect ask("monitor", "DELAYED calm") == "OK 1 0"

    set_disk_fault(:ok)
    expect ask("monitor", "STATS lost") == "OK 1 0 60000"
    expect ask("monitor", "DELAYED calm") == "OK 0 0"
  })
}

test "a failing disk gives no count that's out of date" {
  with_queues(() => {
    expect send("quick", "r") == "OK 1"
    _ = receive("ann", "quick")
    set_disk_fault(:error)
    wait(each(2s, 2500ms, 1m))
    expect ask_timed("operator", "STATS lost").reply == "ERR unavailable"
  })
}

// ## Drawn monitors, judged only by what the clients were told, and when

// A timeout or delay ends somewhere in this span, by the simulator's clock.
data End { earliest: Int, latest: Int }

fn begin_timeout(worker: Str) -> End {
  expect ask_timed(worker, "SEND quick 1\nm").reply.starts_with("OK")
  call = ask_timed(worker, "RECEIVE quick 5000")
  End { earliest: call.asked_at + 2000, latest: call.answered_at + message_in(call).ms_left + 1 }
}

fn begin_delay(producer: Str, ms: Int) -> End {
  call = ask_timed(producer, "SEND calm 1 {ms}\nm")
  expect call.reply.starts_with("OK")
  End { earliest: call.asked_at + ms, latest: call.answered_at + ms }
}

fn expect_ended(count: Int, ends: [End], call: Timed) {
  expect ends.count(end => end.latest <= call.asked_at) <= count
  expect count <= ends.count(end => end.earliest <= call.answered_at)
}

fn random_times(edit rng: Rng, most: Int) -> List<Int> {
  List.filled_by(1 + rng.below(most), _ => rng.below(2500))
}

test "unless the disk is full, counts are never out of date" (seed: u32) {
  var rng = random.new(seed)
  (receives, delays) = (random_times(edit rng, 3), random_times(edit rng, 4))
  (sends, looks) = (random_times(edit rng, 10), random_times(edit rng, 12))
  sync_time = 1ms * rng.below(600)
  downtime = if rng.below(3) == 0 { 1ms * rng.below(2000) } else { none }
  with_queues(() => {
    (timeout_ends, delay_ends) = tasks.all(
      () => tasks.map_index(receives.size, i => {
        wait(1ms * (receives[i] / 2))
        begin_timeout("worker {i}")
      }),
      () => tasks.map_index(delays.size, i => begin_delay("producer {i}", 1000 + delays[i])),
    )

    if downtime is some(time) {
      kill()
      wait(time)
      start([])
    }

    set_disk_fault(:slow(sync_time), optional: true)
    _ = tasks.all(
      () => tasks.map_index(sends.size, i => {
        wait(1ms * sends[i])
        ask_timed("sender {i}", "SEND bulk 1\nm")
      }),
      () => tasks.map_index(looks.size, i => {
        wait(1ms * looks[i])
        if i % 2 == 0 {
          call = ask_timed("monitor {i}", "STATS lost")
          expect_ended(numbers_in(call.reply)[0], timeout_ends, call)
        } else {
          call = ask_timed("monitor {i}", "DELAYED calm")
          expect_ended(delay_ends.size - numbers_in(call.reply)[0], delay_ends, call)
        }
      }),
    )
  })
}
