// The time in a reply is what's left as the server writes it, however long the disk took.
import random { Rng }
import tasks
import server/scenarios { set_disk_fault, wait }
import ./client {
  Received, Timed, ask, ask_timed, message_in, number_in, parse_message, receive_for, send,
  with_held_message, with_one_message,
}

with scenarios

test "on a quick disk a receive has nearly the whole timeout, and STATS shows all of it" {
  with_one_message(30_000, () => {
    held = receive_for("ann", "jobs", 30_000)
    expect (held.id, held.receives, held.body) == (1, 1, "paint")
    expect ask("operator", "STATS jobs") == "OK 0 1 30000"
  })
}

test "an extension's reply leaves out the time that it took to save" {
  with_held_message(held => {
    set_disk_fault(:slow(600ms))
    call = ask_timed("ann", "EXTEND {held.handle} 60000")
    expect 60_000 - call.took_ms() <= number_in(call.reply) <= 59_400
  })
}

test "a receive's reply leaves out the time that it took to save, and the rest is the worker's" {
  with_one_message(1000, () => {
    set_disk_fault(:slow(600ms))
    first = ask_timed("ann", "RECEIVE jobs")
    ms_left = message_in(first).ms_left
    expect 1000 - first.took_ms() <= ms_left <= 400

    second = ask_timed("bob", "RECEIVE jobs 20000")
    expect message_in(second).receives == 2
    expect second.answered_at >= first.answered_at + ms_left
  })
}

test "a receive that took longer than the timeout to save is told 0, and still counts" {
  with_one_message(1000, () => {
    set_disk_fault(:slow(1500ms))
    held = message_in(ask_timed("ann", "RECEIVE jobs"))
    expect (held.ms_left, held.receives) == (0, 1)
    expect ask_timed("ann", "DELETE {held.handle}").reply == "OK"
  })
}

// ## Drawn workers on a disk whose speed changes

// A reply that gave a worker time on a message. A message's receives are counted from 1.
data Promise { message: Int, receives: Int, asked_ms: Int, given_ms: Int, call: Timed }

fn random_ms(edit rng: Rng) -> Int { 1 + rng.below([20, 700, 3000][rng.below(3)]) }

// Receives and extends a few times, and abandons each message.
fn work(worker: Str, timeout_ms: Int, edit rng: Rng) -> List<Promise> {
  var promises = List<Promise>()
  for _ in 0..4 {
    wait(1ms * random_ms(edit rng))
    receipt = ask_timed(worker, "RECEIVE jobs {rng.below(2) * 5000}")
    Received { id, handle, ms_left: given_ms, receives, .. } =
      parse_message(receipt.reply) else continue
    promises.push(Promise { message: id, receives, asked_ms: timeout_ms, given_ms, call: receipt })
    for _ in 0..rng.below(3) {
      asked_ms = random_ms(edit rng)
      call = ask_timed(worker, "EXTEND {handle} {asked_ms}")
      if call.reply == "ERR stale_handle" { break }
      ms_left = number_in(call.reply)
      promises.push(Promise { message: id, receives, asked_ms, given_ms: ms_left, call })
    }
  }

  promises
}

fn vary_disk_speed(edit rng: Rng) {
  for _ in 0..5 {
    set_disk_fault(:slow(1ms * random_ms(edit rng)), optional: true)
    wait(2s)
  }
}

test "for as long as a reply says that I have, nobody else is given my message" (seed: u32) {
  var rng = random.new(seed)
  timeout_ms = random_ms(edit rng)
  var disk_rng = random.new(rng.below(1 << 32))
  worker_seeds = List.filled_by(4, _ => rng.below(1 << 32))
  with_one_message(timeout_ms, () => {
    expect send("jobs", "again") == "OK 2"
    (_, shifts) = tasks.all(
      () => vary_disk_speed(edit disk_rng),
      () => tasks.map_index(4, i => {
        var worker_rng = random.new(worker_seeds[i])
        work("worker {i}", timeout_ms, edit worker_rng)
      }),
    )

    promises = shifts.flat_map(shift => shift)
    expect not promises.is_empty()
    for mine in promises {
      for other in promises {
        if mine.given_ms > 0 and other.message == mine.message and other.receives > mine.receives {
          expect other.call.answered_at >= mine.call.answered_at + mine.given_ms
        }
      }

      // Nor am I told less than I have.
      expect mine.given_ms >= max(mine.asked_ms - mine.call.took_ms(), 0)
    }
  })
}
