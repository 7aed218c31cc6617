// A received message is hidden until its timeout passes, whatever happens meanwhile.
import random { Rng }
import sim
import server/scenarios { move_clock, send_sigterm, start, wait }
import ./client {
  Stop, ask, receive, receive_for, send, send_later, stop, with_held_message, with_server,
}

with scenarios

test "a message is hidden until its timeout passes, and then it comes back" {
  with_held_message(_ => {
    wait(9500ms)
    expect ask("bob", "RECEIVE jobs") == "EMPTY"
    expect ask("operator", "STATS jobs") == "OK 0 1 10000"
    wait(300ms)
    expect ask("operator", "STATS jobs") == "OK 1 0 10000"
    again = receive("bob", "jobs")
    expect (again.id, again.receives, again.body) == (1, 2, "paint")
  })
}

test "a shorter timeout for the queue doesn't cut short one that was already given" {
  with_held_message(_ => {
    expect ask("operator", "QUEUE jobs 1") == "OK"
    wait(9s)
    expect ask("bob", "RECEIVE jobs") == "EMPTY"
    wait(1s)
    _ = receive_for("bob", "jobs", 1)
  })
}

test "a jump of the machine's date neither ends a timeout nor holds it up" {
  with_held_message(_ => {
    move_clock(each(1h, -1h))
    wait(9s)
    expect ask("bob", "RECEIVE jobs") == "EMPTY"
    wait(1s)
    expect receive("bob", "jobs").receives == 2
  })
}

test "a timeout and a receive count outlast a restart, and the time that it's down counts" {
  with_held_message(_ => {
    stop(each(Stop.all))
    wait(5s)
    start([])
    expect ask("bob", "RECEIVE jobs") == "EMPTY"
    wait(5s)
    expect receive("bob", "jobs").receives == 2
  })
}

test "a date that was set back before a restart doesn't hold a message up" {
  with_held_message(_ => {
    send_sigterm()
    move_clock(-1h)
    start([])
    expect ask("bob", "RECEIVE jobs") == "EMPTY"
    wait(10s)
    expect receive("bob", "jobs").receives == 2
  })
}

test "a date that was corrected long before a restart isn't taken for time that it was down" {
  with_server(() => {
    expect ask("operator", "QUEUE jobs 10000") == "OK"
    move_clock(each(1h, -1h))
    wait(1m)
    expect send("jobs", "paint") == "OK 1"
    _ = receive("ann", "jobs")

    send_sigterm()
    wait(5s)
    start([])
    expect ask("bob", "RECEIVE jobs") == "EMPTY"
    wait(5s)
    expect receive("bob", "jobs").receives == 2
  })
}

// From a quarter of a second to some years, forward or back.
fn random_jump(edit rng: Rng) -> Duration {
  250ms * (1 << rng.below(30)) * if rng.below(2) == 0 { 1 } else { -1 }
}

// Changes the date and restarts the server a few times, in less than a minute.
fn disturb(edit rng: Rng, may_jump_while_down: Bool) {
  for _ in 0..rng.below(6) {
    if rng.below(2) == 0 {
      move_clock(random_jump(edit rng))
      wait(1100ms)  // The server has a second to notice.
    } else {
      stop(Stop.all[rng.below(Stop.all.size)])
      if may_jump_while_down and rng.below(2) == 0 { move_clock(random_jump(edit rng)) }
      wait(1ms * rng.below(9000))
      start([])
    }
  }
}

// The one thing left out is a jump while the server is down and the message is held, since no
// program could tell that from a longer or shorter outage.
test "a timeout lasts as long as it should, in any mix of jumps and restarts" (seed: u32) {
  with_server(() => {
    var rng = random.new(seed)
    expect ask("operator", "QUEUE jobs 60000") == "OK"
    expect send("jobs", "paint") == "OK 1"
    disturb(edit rng, may_jump_while_down: true)

    received_at = Sim.now()  // The simulator's clock never jumps.
    _ = receive("ann", "jobs")
    disturb(edit rng, may_jump_while_down: false)

    wait(1ms * (received_at + 59_950 - Sim.now()))
    expect ask("bob", "RECEIVE jobs") == "EMPTY"
    expect Sim.now() < received_at + 60_100
    expect receive("bob", "jobs").receives == 2
  })
}

test "a delay lasts as long as it should, in any mix of jumps and restarts" (seed: u32) {
  with_server(() => {
    var rng = random.new(seed)
    expect ask("operator", "QUEUE jobs 1000") == "OK"
    disturb(edit rng, may_jump_while_down: true)

    delayed_at = Sim.now()
    expect send_later("jobs", "paint", 60_000) == "OK 1"
    disturb(edit rng, may_jump_while_down: false)

    wait(1ms * (delayed_at + 59_950 - Sim.now()))
    expect ask("bob", "RECEIVE jobs") == "EMPTY"
    expect Sim.now() < delayed_at + 60_100
    expect receive("bob", "jobs").body == "paint"
  })
}
