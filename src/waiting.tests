// Receivers that wait are served in the order that they began waiting.
import tasks
import server/scenarios { checkpoint, close, send_sigterm, set_disk_fault, wait, write_bytes }
import ./client { ask, parse_message, send, with_held_message, with_server }

with scenarios

fn with_empty_queue(scenario: fn()) {
  with_server(() => {
    expect ask("operator", "QUEUE jobs 600000") == "OK"
    scenario()
  })
}

// Sends a request without waiting for its reply.
fn post(connection: Str, request: Str) {
  expect write_bytes(connection, "{request}\n", 10ms).bytes().is_empty()
}

fn begin_waiting(connection: Str, queue: Str = "jobs") { post(connection, "RECEIVE {queue} 60000") }

// Returns what the server sends within `timeout`, without its last newline.
fn listen(connection: Str, timeout: Duration = 50ms) -> Text {
  write_bytes(connection, "", timeout).bytes().utf8_lossy().trim_suffix("\n")
}

fn body_for(connection: Str, timeout: Duration = 50ms) -> Text? {
  parse_message(listen(connection, timeout))?.body
}

test "each message goes at once to the receiver that has waited longest" {
  with_empty_queue(() => {
    for worker in ["ann", "bob", "cy"] { begin_waiting(worker) }
    expect send("jobs", "first") == "OK 1"
    expect body_for("ann") == "first"

    begin_waiting("ann")
    for (worker, body) in [("bob", "second"), ("cy", "third"), ("ann", "fourth")] {
      expect send("jobs", body).starts_with("OK")
      expect body_for(worker) == body
    }
  })
}

test "a receiver that would wait gets a message that's already there at once" {
  with_empty_queue(() => {
    expect send("jobs", "paint") == "OK 1"
    reply = write_bytes("ann", "RECEIVE jobs {each(1, 60_000)}\n", 20ms)
    expect reply.bytes().ends_with("\npaint\n")
  })
}

test "a wait ends at its own time, wherever it is in line, and those behind keep their places" {
  with_empty_queue(() => {
    begin_waiting("ann")
    post("bob", "RECEIVE jobs 2000")
    begin_waiting("cy")
    expect listen("bob", 1900ms) == ""
    expect listen("bob", 200ms) == "EMPTY"

    for body in ["first", "second"] { expect send("jobs", body).starts_with("OK") }
    expect (body_for("ann"), body_for("cy")) == ("first", "second")
  })
}

test "a receiver that won't wait is answered at once, even behind one that does" {
  with_empty_queue(() => {
    begin_waiting("ann")
    expect write_bytes("bob", "RECEIVE jobs\n", 50ms).bytes() == "EMPTY\n"
  })
}

test "nobody waits for a queue that doesn't exist" {
  with_server(() => {
    replies = simulate(only: [], () => tasks.map_index(3, i => ask("{i}", "RECEIVE jobs 60000")))
    expect replies.all(reply => reply == "ERR no_queue")
  })
}

test "a receiver that hangs up loses its place, and uses up none of a message's receives" {
  with_empty_queue(() => {
    for worker in ["ann", "bob"] { begin_waiting(worker) }
    close("ann")
    expect send("jobs", "paint") == "OK 1"
    expect parse_message(listen("bob"))?.receives == 1
  })
}

test "a receiver is woken by a timeout, by a dead letter and by a redrive" {
  with_held_message(_ => {
    expect ask("operator", "QUEUE dead 1000") == "OK"
    expect ask("operator", "QUEUE jobs 1000 2 dead") == "OK"
    for worker in ["bob", "cy"] { begin_waiting(worker) }
    begin_waiting("inspector", "dead")
    expect listen("bob", 9s) == ""
    expect body_for("bob", 1s) == "paint"
    expect body_for("inspector", 1s) == "paint"

    wait(1s)
    expect ask("operator", "REDRIVE dead") == "OK 1"
    expect body_for("cy") == "paint"
  })
}

test "a newcomer doesn't take a message that's on its way to a receiver who was waiting" {
  with_empty_queue(() => {
    begin_waiting("ann")
    simulate(only: [], () => {
      _ = tasks.all(() => send("jobs", "paint"), () => expect ask("bob", "RECEIVE jobs") == "EMPTY")
    })

    expect body_for("ann", 5s) == "paint"
  })
}

test "a receiver has its place in line even while its first try waits for a slow disk" {
  with_empty_queue(() => {
    set_disk_fault(:slow(1s))
    post("operator", "QUEUE other 1000")
    begin_waiting("ann")
    post("producer", "SEND jobs 5\npaint")
    begin_waiting("bob")
    expect body_for("ann", 10s) == "paint"
    expect listen("bob") == ""
  })
}

test "messages that arrive together go to the receivers in order" {
  with_empty_queue(() => {
    for i in 0..4 { begin_waiting("worker {i}") }
    simulate(only: [], () => {
      _ = tasks.map_index(3, i => ask("producer {i}", "SEND jobs 1\nx"))
    })

    for i in 0..3 { expect parse_message(listen("worker {i}", 5s))?.id == i + 1 }
    expect listen("worker 3") == ""
  })
}

test "a wait may outlast the time that a silent client is otherwise allowed" {
  with_empty_queue(() => {
    post("ann", "RECEIVE jobs {Int.max_value()}")
    wait(20m, jumps: 20)
    expect send("jobs", "paint") == "OK 1"
    expect body_for("ann") == "paint"
  })
}

test "a waiting receiver is told when its receive can't be saved, and the message isn't lost" {
  with_held_message(_ => {
    begin_waiting("bob")
    set_disk_fault(:full)
    wait(11s)
    expect ask("cy", "RECEIVE jobs") == "ERR full"
    expect listen("bob") == "ERR full"

    set_disk_fault(:ok)
    wait(5s)
    expect parse_message(ask("bob", "RECEIVE jobs"))?.receives == 2
  })
}

test "a shutdown ends a wait" {
  with_empty_queue(() => {
    begin_waiting("ann")
    since = checkpoint()
    send_sigterm()
    expect since.exit_codes() == [0]
    expect checkpoint().at - since.at < 2000
    expect listen("ann") == "EMPTY"
  })
}

test "polls of an empty queue don't hold each other up, even while the disk is busy" {
  with_empty_queue(() => {
    expect ask("operator", "QUEUE other 1000") == "OK"
    if each(false, true) { begin_waiting("ann") }
    set_disk_fault(:slow(10ms))
    _ = tasks.map_index(200, i => {
      wait(3ms * i)
      if i % 2 == 0 {
        expect ask("producer {i}", "SEND other 1\nx").starts_with("OK")
      } else {
        expect write_bytes("poller {i}", "RECEIVE jobs\n", 100ms).bytes() == "EMPTY\n"
      }
    })
  })
}

test "waiting receivers are told at once that their queue is gone, and stay connected" {
  with_empty_queue(() => {
    expect ask("operator", "QUEUE idle 60000") == "OK"
    for worker in ["ann", "bob"] { begin_waiting(worker, "idle") }
    begin_waiting("cy")
    expect ask("operator", "REMOVE idle") == "OK"
    for worker in ["ann", "bob"] { expect listen(worker, 1ms) == "ERR no_queue" }
    expect ask("ann", "STATS jobs") == "OK 0 0 600000"

    expect send("jobs", "paint") == "OK 1"
    expect body_for("cy") == "paint"
  })
}

test "receivers keep their places when a removal is refused" {
  with_empty_queue(() => {
    expect ask("operator", "QUEUE mail 1000 1 jobs") == "OK"
    for worker in ["ann", "bob"] { begin_waiting(worker) }
    expect ask("operator", "REMOVE jobs") == "ERR in_use"
    for body in ["first", "second"] { expect send("jobs", body).starts_with("OK") }
    expect (body_for("ann"), body_for("bob")) == ("first", "second")
  })
}

test "receivers are told of a removal whose client has hung up" {
  with_empty_queue(() => {
    begin_waiting("ann")
    set_disk_fault(:slow(500ms))
    post("operator", "REMOVE jobs")
    close("operator")
    expect listen("ann", 600ms) == "ERR no_queue"
  })
}

test "a long line hears of a removal within a few syncs, even while the disk is busy" {
  with_empty_queue(() => {
    expect ask("operator", "QUEUE other 1000") == "OK"
    for i in 0..100 { begin_waiting("worker {i}") }
    set_disk_fault(:slow(100ms))
    _ = tasks.all(
      () => tasks.map_index(40, i => {
        wait(50ms * i)
        expect ask("producer {i}", "SEND other 1\nx").starts_with("OK")
      }),
      () => {
        expect ask("operator", "REMOVE jobs") == "OK"
        tasks.map_index(100, i => expect listen("worker {i}", 400ms) == "ERR no_queue")
      },
    )
  })
}

test "if the name is made again at once, each receiver is either told or served in its turn" {
  with_empty_queue(() => {
    for i in 0..3 { begin_waiting("worker {i}") }
    simulate(only: [], () => {
      _ = tasks.all(
        () => expect ask("remover", "REMOVE jobs") == "OK",
        () => expect ask("maker", "QUEUE jobs 600000") == "OK",
      )
    })

    expect ask("operator", "QUEUE jobs 600000") == "OK"
    begin_waiting("newcomer")
    for id in 1..=4 { expect send("jobs", "x") == "OK {id}" }
    replies = ["worker 0", "worker 1", "worker 2", "newcomer"].map(name => listen(name))
    served = replies.filter(reply => reply != "ERR no_queue")
    expect replies[3] != "ERR no_queue"
    for i, reply in served { expect parse_message(reply)?.id == i + 1 }
  })
}

type LobbyStep = nudge | arrive | begin_try | end_try(which: u8, found: Finding)

test "a receiver goes by just the tries that began after it came and after the last nudge" (
  steps: List<LobbyStep>,
) {
  var lobby = new(), arrivals = List<(Int, TryId)>(), running = List<(Int, TryId)>()
  var nudged_at = -1, empty_tries_began_at = List<Int>(), missing_tries_began_at = List<Int>()
  session = tasks.current_unit()
  _ = lobby.arrive("jobs", session)  // Only a receiver that has arrived makes a try.
  for now, step in steps {
    match step {
      :nudge => {
        lobby.nudge("jobs")
        nudged_at = now
      }
      :arrive => arrivals.push((now, lobby.arrive("jobs", session)))
      :begin_try => running.push((now, lobby.begin_try("jobs")))
      :end_try(which, found) => {
        if running.is_empty() { continue }
        (began_at, id) = running.remove(Int(which) % running.size)
        lobby.end_try("jobs", id, found)
        if found is :empty { empty_tries_began_at.push(began_at) } else { nudged_at = now }
        if found is :no_queue { missing_tries_began_at.push(began_at) }
      }
    }

    for (arrived_at, needed) in arrivals {
      expect lobby.has_been_empty("jobs", needed)
        == empty_tries_began_at.any(began_at => began_at > arrived_at)
      expect lobby.has_been_missing("jobs", needed)
        == missing_tries_began_at.any(began_at => began_at > arrived_at)
      expect lobby.is_still_empty("jobs", needed)
        == empty_tries_began_at.any(began_at => began_at > max(arrived_at, nudged_at))
    }
  }

  lobby.leave("jobs", session)
  expect lobby.lines.is_empty()
}
