// How long a connection may be silent before the server closes it.
import random { Rng }
import sim
import server/scenarios { main_host, wait, write_bytes }
import ./client { ask, ask_timed, message_in, number_in, receive, send, with_server }

with scenarios

fn is_closed(connection: Str) -> Bool { write_bytes(connection, "", 1ms).is_closed() }

test "a worker may be silent through a long job, though another client may not" {
  with_server(() => {
    expect ask("operator", "QUEUE lengthy 3600000") == "OK"
    expect send("lengthy", "t") == "OK 1"
    held = receive("ann", "lengthy")
    expect ask("bob", "STATS lengthy") == "OK 0 1 3600000"

    wait(50m)
    expect is_closed("bob")
    expect ask("ann", "DELETE {held.handle}") == "OK"
  })
}

test "a delete that came in time is read after a freeze that outlasts any silence" {
  with_server(() => {
    expect ask("operator", "QUEUE jobs 2000") == "OK"
    expect send("jobs", "t") == "OK 1"
    held = receive("ann", "jobs")
    main_host().pause(20m)
    wait(1s)
    expect write_bytes("ann", "DELETE {held.handle}\n", 21m).bytes() == "OK\n"
  })
}

const silence_ms = 15 * 60_000

// From a millisecond to the 365 days that a timeout may be.
fn random_timeout_ms(edit rng: Rng) -> Int {
  1 + rng.below([1000, 3_600_000, 31_536_000_000][rng.below(3)])
}

// Has Ann make a request of some kind, and returns how long the reply said that she has.
fn random_request(edit rng: Rng, edit handles: List<Text>) -> Int {
  operator = "operator {Sim.now()}"
  expect ask(operator, "QUEUE jobs {random_timeout_ms(edit rng)}") == "OK"
  expect ask(operator, "SEND jobs 1\nt").starts_with("OK")
  match rng.below(5) {
    0 => {
      held = message_in(ask_timed("ann", "RECEIVE jobs"))
      handles.push(held.handle)
      held.ms_left
    }
    1 => {
      held = receive(operator, "jobs")  // A handle works on any connection.
      reply = ask("ann", "EXTEND {held.handle} {random_timeout_ms(edit rng)}")
      number_in(reply)
    }
    2 if handles.pop() is some(handle) => {
      expect ask("ann", "DELETE {handle}") is "OK" | "ERR stale_handle"
      0
    }
    else => {
      expect ask("ann", "STATS jobs").starts_with("OK")
      0
    }
  }
}

test "silence closes a connection 15 minutes after its last request and time_left" (seed: u32) {
  with_server(() => {
    var rng = random.new(seed), handles = List<Text>(), closes_at = 0
    for _ in 0..1 + rng.below(4) {
      ms_left = random_request(edit rng, edit handles)
      closes_at = max(closes_at, Sim.now() + ms_left + silence_ms)
      wait(1ms * rng.below(silence_ms - 5000), jumps: 2)
    }

    wait(1ms * (closes_at - 2000 - Sim.now()), jumps: 2)
    expect not is_closed("ann")
    wait(4s)
    expect is_closed("ann")
  })
}
