// A worker gives its message back, at once or with a delay.
import tasks
import server/scenarios { start, wait }
import ./client {
  Received, Stop, ask, ask_timed, expect_delayed, message_in, receive, release, send, stop,
  with_held_message, with_server,
}

with scenarios

// Runs a scenario with the message `a` in a queue that allows three receives.
fn with_work(scenario: fn()) {
  with_server(() => {
    expect ask("operator", "QUEUE failed 60000") == "OK"
    expect ask("operator", "QUEUE work 600000 3 failed") == "OK"
    expect send("work", "a") == "OK 1"
    scenario()
  })
}

fn expect_stale(connection: Str, held: Received) {
  for request in ["RELEASE {held.handle}", "EXTEND {held.handle} 1000", "DELETE {held.handle}"] {
    expect ask(connection, request) == "ERR stale_handle"
  }
}

test "a released message is visible at once, its receive counts, and its handle is stale" {
  with_work(() => {
    expect send("work", "b") == "OK 2"
    held = receive("ann", "work")
    _ = release("ann", held)
    expect ask("operator", "STATS work") == "OK 2 0 600000 3 failed"
    expect_stale("ann", held)

    again = receive("bob", "work")
    expect (again.body, again.receives) == ("a", 2)
    expect_stale("ann", held)
  })
}

test "a message that's released with a delay is passed over until that ends" {
  with_work(() => {
    expect send("work", "b") == "OK 2"
    _ = release("ann", receive("ann", "work"))
    released = release("ann", receive("ann", "work"), 2000)
    expect ask("operator", "STATS work") == "OK 1 1 600000 3 failed"
    expect_delayed("work", 1, 2000, released)

    other = receive("bob", "work")
    expect other.body == "b"
    expect ask("bob", "DELETE {other.handle}") == "OK"
    expect ask("bob", "RELEASE {other.handle}") == "ERR no_message"
    expect ask("bob", "RECEIVE work") == "EMPTY"

    retry = ask_timed("bob", "RECEIVE work 20000")
    expect (message_in(retry).body, message_in(retry).receives) == ("a", 3)
    expect 2000 <= retry.answered_at - released.asked_at < 2020
    expect ask("operator", "DELAYED work") == "OK 0 0"
    expect ask("operator", "STATS work") == "OK 0 1 600000 3 failed"
  })
}

test "a delay may be longer than the time that the worker had left" {
  with_held_message(held => {
    released = release("ann", held, 30_000)
    expect 30_000 <= ask_timed("bob", "RECEIVE jobs 60000").answered_at - released.asked_at < 30_020
  })
}

test "the last receive's release makes a dead letter at once, which may be released in its turn" {
  with_work(() => {
    for _ in 0..2 { _ = release("ann", receive("ann", "work")) }
    last = receive("ann", "work")
    (inspection, released) = tasks.all(
      () => ask_timed("operator", "RECEIVE failed 20000"),
      () => {
        wait(1s)
        release("ann", last, 60_000)
      },
    )

    letter = message_in(inspection)
    expect (letter.body, letter.receives) == ("a", 1)
    expect inspection.answered_at - released.asked_at < 20
    expect ask("operator", "STATS work") == "OK 0 0 600000 3 failed"
    expect_stale("ann", last)

    _ = release("operator", letter, 1000)
    expect ask("operator", "REDRIVE failed") == "OK 0"
    wait(1s)
    expect ask("operator", "REDRIVE failed") == "OK 1"
    again = receive("ann", "work")
    expect (again.body, again.receives) == ("a", 1)
  })
}

test "a late handle releases, and a lower maximum only moves the message when its delay ends" {
  with_server(() => {
    expect ask("operator", "QUEUE failed 60000") == "OK"
    expect ask("operator", "QUEUE lower 100 5 failed") == "OK"
    expect send("lower", "i") == "OK 1"
    late = receive("ann", "lower")
    wait(300ms)
    _ = release("ann", late, 1000)

    expect ask("operator", "QUEUE lower 100 1 failed") == "OK"
    expect ask("operator", "STATS lower") == "OK 0 1 100 1 failed"
    wait(1500ms)
    expect ask("operator", "STATS lower") == "OK 0 0 100 1 failed"
    expect ask("operator", "STATS failed") == "OK 1 0 60000"
  })
}

test "a release and its delay outlast a restart, and another worker's message is still held" {
  with_work(() => {
    expect send("work", "b") == "OK 2"
    (ann, bob) = (receive("ann", "work"), receive("bob", "work"))
    released = release("ann", ann, 5000)
    stop(each(Stop.all))
    start([])
    expect_delayed("work", 1, 5000, released)
    expect_stale("cy", ann)
    retry = ask_timed("cy", "RECEIVE work 20000")
    expect (message_in(retry).body, message_in(retry).receives) == ("a", 2)
    expect 5000 <= retry.answered_at - released.asked_at < 5020

    expect ask("bad", "RELEASE {bob.handle} -1") == "ERR bad_request"
    expect ask("cy", "DELETE {bob.handle}") == "OK"
  })
}
