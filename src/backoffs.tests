// A release with no delay given uses its queue's back-off.
import server/scenarios { kill, start, wait }
import ./client {
  ask, ask_timed, expect_delayed, message_in, receive, release, send, with_held_message,
  with_server,
}

with scenarios

test "a back-off doubles with each receive up to its limit, and a given delay overrides it" {
  with_server(() => {
    expect ask("operator", "QUEUE retry 30000") == "OK"
    expect ask("operator", "BACKOFF retry") == "OK 0 0"
    expect ask("operator", "BACKOFF retry 200 700") == "OK"
    expect ask("operator", "QUEUE retry 20000") == "OK"
    expect ask("operator", "BACKOFF retry") == "OK 200 700"
    expect send("retry", "f") == "OK 1"

    var held = receive("ann", "retry")
    for delay_ms in [200, 400, 700, 700] {
      released = release("ann", held)
      retry = ask_timed("ann", "RECEIVE retry 20000")
      expect delay_ms <= retry.answered_at - released.asked_at < delay_ms + 20
      held = message_in(retry)
    }

    expect held.receives == 5
    _ = release("ann", held, 0)
    expect ask("operator", "STATS retry") == "OK 1 0 20000"
  })
}

test "a message whose timeout passes comes back at once, and that receive counts in its back-off" {
  with_held_message(_ => {
    expect ask("operator", "BACKOFF jobs 5000 60000") == "OK"
    wait(10s)
    expect_delayed("jobs", 1, 10_000, release("bob", receive("bob", "jobs")))
  })
}

test "a change applies from the next release" {
  with_held_message(held => {
    expect ask("operator", "BACKOFF jobs 5000 5000") == "OK"
    released = release("ann", held)
    expect ask("operator", "BACKOFF jobs 1000 60000") == "OK"
    expect_delayed("jobs", 1, 5000, released)
    wait(5s)
    expect_delayed("jobs", 1, 2000, release("ann", receive("ann", "jobs")))
  })
}

test "a dead letter starts on the back-off of the queue that it's now in" {
  with_held_message(held => {
    expect ask("operator", "QUEUE dead 10000") == "OK"
    expect ask("operator", "QUEUE jobs 10000 1 dead") == "OK"
    expect ask("operator", "BACKOFF jobs 9000 9000") == "OK"
    expect ask("operator", "BACKOFF dead 3000 9000") == "OK"
    _ = release("ann", held)
    expect_delayed("dead", 1, 3000, release("operator", receive("operator", "dead")))
  })
}

test "a back-off survives a crash and a shutdown" {
  with_held_message(_ => {
    expect ask("operator", "BACKOFF jobs 200 700") == "OK"
    if each(true, false) { kill() }
    start([])
    expect ask("later", "BACKOFF jobs") == "OK 200 700"
  })
}

test "a back-off needs a queue, and one that's out of range changes nothing" {
  with_held_message(_ => {
    for request in ["BACKOFF nowhere", "BACKOFF nowhere 1 2"] {
      expect ask("operator", request) == "ERR no_queue"
    }

    for request in ["BACKOFF jobs 700 200", "BACKOFF jobs 200"] {
      expect ask(request, request) == "ERR bad_request"
    }

    expect ask("operator", "BACKOFF jobs") == "OK 0 0"
  })
}

test "a job that always fails lives for as long as README.md says" {
  with_server(() => {
    (max_receives, life_ms) = each((5, 15_000), (10, 243_000))
    expect ask("operator", "QUEUE dead 60000") == "OK"
    expect ask("operator", "QUEUE jobs 30000 {max_receives} dead") == "OK"
    expect ask("operator", "BACKOFF jobs 1000 60000") == "OK"
    expect send("jobs", "poison") == "OK 1"

    var waited_ms = 0, released = release("ann", receive("ann", "jobs"))
    for _ in 1..max_receives {
      retry = ask_timed("ann", "RECEIVE jobs 70000")
      waited_ms += retry.answered_at - released.asked_at
      released = release("ann", message_in(retry))
    }

    expect life_ms <= waited_ms < life_ms + 20 * max_receives
    expect ask("operator", "STATS dead") == "OK 1 0 60000"
  })
}
