// A message that's received too often moves to its queue's dead-letter queue.
import server/scenarios { power_loss, start, wait }
import ./client { Received, ask, extend, receive, receive_for, send, with_server }

with scenarios

// Runs a scenario with one message in a queue that allows two receives of a second each.
fn with_limited_queue(scenario: fn()) {
  with_server(() => {
    expect ask("operator", "QUEUE dead 5000") == "OK"
    expect ask("operator", "QUEUE jobs 1000 2 dead") == "OK"
    expect send("jobs", "poison") == "OK 1"
    scenario()
  })
}

// Receives a message this many times, and lets each timeout pass. Returns the last delivery.
fn abandon(queue: Str, times: Int) -> Received {
  received = receive("worker", queue)
  wait(Duration.from_ms(received.ms_left))
  if times == 1 { received } else { abandon(queue, times - 1) }
}

test "a message moves when the timeout of its last receive passes, and not before" {
  with_limited_queue(() => {
    _ = abandon("jobs", 1)
    expect receive("worker", "jobs").receives == 2
    expect ask("operator", "STATS jobs") == "OK 0 1 1000 2 dead"
    expect ask("operator", "STATS dead") == "OK 0 0 5000"

    wait(1s)
    expect ask("operator", "STATS jobs") == "OK 0 0 1000 2 dead"
    expect ask("operator", "STATS dead") == "OK 1 0 5000"
    expect ask("worker", "RECEIVE jobs") == "EMPTY"
    letter = receive_for("operator", "dead", 5000)
    expect (letter.id, letter.receives, letter.body) == (1, 1, "poison")
  })
}

test "the last worker can still extend and delete the message" {
  with_limited_queue(() => {
    _ = abandon("jobs", 1)
    last = receive("worker", "jobs")
    extend("worker", last, 9000)
    wait(8s)
    expect ask("worker", "DELETE {last.handle}") == "OK"
    wait(8s)
    expect ask("operator", "STATS dead") == "OK 0 0 5000"
  })
}

test "a late worker can't delete or hide a dead letter" {
  with_limited_queue(() => {
    last = abandon("jobs", 2)
    expect ask("worker", "DELETE {last.handle}") == "ERR stale_handle"
    expect ask("worker", "EXTEND {last.handle} 9000") == "ERR stale_handle"
    expect ask("operator", "STATS dead") == "OK 1 0 5000"
  })
}

test "a message whose last timeout passed while the server was down moves as it starts" {
  with_limited_queue(() => {
    _ = abandon("jobs", 1)
    _ = receive("worker", "jobs")
    power_loss()
    wait(1m)
    start([])
    expect ask("later", "STATS dead") == "OK 1 0 5000"
    expect ask("later", "RECEIVE jobs") == "EMPTY"
  })
}

test "a lower limit moves a visible message at once, and a hidden one when its timeout passes" {
  with_limited_queue(() => {
    expect send("jobs", "also poison") == "OK 2"
    held = receive("slow worker", "jobs")
    extend("slow worker", held, 9000)
    _ = abandon("jobs", 1)
    expect send("jobs", "fresh") == "OK 3"

    expect ask("operator", "QUEUE jobs 1000 1 dead") == "OK"
    expect ask("operator", "STATS jobs") == "OK 1 1 1000 1 dead"
    expect ask("operator", "STATS dead") == "OK 1 0 5000"
    wait(9s)
    expect ask("operator", "STATS dead") == "OK 2 0 5000"
  })
}

test "a queue with no dead-letter queue has no limit" {
  with_limited_queue(() => {
    expect ask("operator", "QUEUE jobs 1000") == "OK"
    expect abandon("jobs", 5).receives == 5
  })
}

test "a dead-letter queue has to exist, and can't lead back to its own queue" {
  with_limited_queue(() => {
    expect ask("operator", "QUEUE mail 1000 2 nowhere") == "ERR no_dead_letter_queue"
    expect ask("operator", "STATS mail") == "ERR no_queue"
    expect ask("operator", "QUEUE jobs 1000 2 jobs") == "ERR dead_letter_cycle"
    expect ask("operator", "QUEUE mail 1000 2 jobs") == "OK"
    expect ask("operator", "QUEUE dead 1000 2 mail") == "ERR dead_letter_cycle"
    expect ask("operator", "STATS dead") == "OK 0 0 5000"
  })
}

test "each dead letter goes back to its own queue with all its receives, even after a restart" {
  with_limited_queue(() => {
    expect ask("operator", "QUEUE mail 1000 1 dead") == "OK"
    expect send("mail", "bounce") == "OK 2"
    expect send("dead", "was always here") == "OK 3"
    last = abandon("jobs", 2)
    _ = abandon("mail", 1)

    start([])
    expect ask("later", "REDRIVE dead") == "OK 2"
    expect ask("later", "REDRIVE dead") == "OK 0"
    expect ask("later", "REDRIVE nowhere") == "ERR no_queue"
    expect ask("later", "DELETE {last.handle}") == "ERR stale_handle"
    for (queue, id) in [("jobs", 1), ("mail", 2), ("dead", 3)] {
      received = receive("later", queue)
      expect (received.id, received.receives) == (id, 1)
    }
  })
}

test "a dead letter that someone holds isn't moved back until their timeout passes" {
  with_limited_queue(() => {
    _ = abandon("jobs", 2)
    held = receive("inspector", "dead")
    expect ask("operator", "REDRIVE dead") == "OK 0"
    wait(5s)
    expect ask("operator", "REDRIVE dead") == "OK 1"
    expect ask("inspector", "DELETE {held.handle}") == "ERR stale_handle"
  })
}

test "from the end of a chain of dead-letter queues, a message goes back to where it was sent" {
  with_limited_queue(() => {
    expect ask("operator", "QUEUE archive 1000") == "OK"
    expect ask("operator", "QUEUE dead 1000 1 archive") == "OK"
    _ = abandon("jobs", 2)
    _ = abandon("dead", 1)
    expect ask("operator", "REDRIVE archive") == "OK 1"
    expect ask("operator", "REDRIVE dead") == "OK 0"
    expect ask("operator", "REDRIVE jobs") == "OK 0"
    expect receive("worker", "jobs").body == "poison"
  })
}
