// A receiver is told EMPTY only if its queue had no visible message at some moment while it asked.
import tasks
import server/scenarios { send_sigterm, set_disk_fault, wait, write_bytes }
import ./client { ask, ask_timed, parse_message, receive, send, with_server }

with scenarios

// Runs a scenario with 200 messages in "jobs" and none in "idle".
fn with_backlog(scenario: fn()) {
  with_server(() => {
    for queue in ["jobs", "idle"] { expect ask("operator", "QUEUE {queue} 600000") == "OK" }
    for id in 1..=200 { expect send("jobs", "x") == "OK {id}" }
    scenario()
  })
}

fn is_message_or_unavailable(reply: Str) -> Bool {
  parse_message(reply) is not none or reply == "ERR unavailable"
}

test "a receiver whose turn doesn't come in time is refused, and can ask again" {
  with_backlog(() => {
    set_disk_fault(:slow(20ms))
    request = each("RECEIVE jobs", "RECEIVE jobs 500")
    replies = tasks.map_index(150, i => {
      if i == 0 { return ask_timed("worker 0", "RECEIVE jobs 20000").reply }
      wait(1ms)
      ask_timed("worker {i}", request).reply
    })

    for reply in replies { expect is_message_or_unavailable(reply) }
    refused = replies.count(reply => reply == "ERR unavailable")
    expect refused > 0
    expect ask("operator", "STATS jobs") == "OK {50 + refused} {150 - refused} 600000"
    for i, reply in replies {
      if reply != "ERR unavailable" { continue }
      expect not write_bytes("worker {i}", "", 1ms).is_closed()
      _ = receive("worker {i}", "jobs")
    }
  })
}

test "a receiver on an idle, empty queue is told EMPTY as soon as its wait is over" {
  with_server(() => {
    expect ask("ann", "QUEUE idle 1000") == "OK"
    patience_ms = each(0, 1, 500)
    call = ask_timed("ann", "RECEIVE idle {patience_ms}")
    expect call.reply == "EMPTY"
    expect patience_ms <= call.took_ms() <= patience_ms + 10  // A round trip takes about 5 ms.
  })
}

test "a shutdown tells a receiver EMPTY only if its queue was" {
  with_backlog(() => {
    set_disk_fault(:slow(20ms))
    (replies, idle, _) = tasks.all(
      () => tasks.map_index(150, i => ask_timed("worker {i}", "RECEIVE jobs 20000").reply),
      () => ask_timed("idler", "RECEIVE idle 20000").reply,
      () => {
        wait(500ms)
        send_sigterm()
      },
    )

    expect idle == "EMPTY"
    for reply in replies { expect is_message_or_unavailable(reply) }
    expect replies.has("ERR unavailable")
  })
}

test "a receiver that comes to an empty queue as the server stops is told EMPTY" {
  with_server(() => {
    for queue in ["jobs", "idle"] { expect ask("operator", "QUEUE {queue} 1000") == "OK" }
    second = each("RECEIVE idle", "RECEIVE idle 20000", "RECEIVE jobs 20000")
    expect write_bytes("ann", "RECEIVE jobs 20000\n{second}\n", 10ms).bytes().is_empty()
    send_sigterm()
    expect write_bytes("ann", "", 1s).bytes() == "EMPTY\nEMPTY\n"
  })
}

test "a receiver that waited on an empty queue is told EMPTY, even if messages have come since" {
  with_server(() => {
    expect ask("operator", "QUEUE jobs 600000") == "OK"
    set_disk_fault(:slow(600ms))
    (replies, _) = tasks.all(
      () => tasks.map_index(10, i => ask_timed("worker {i}", "RECEIVE jobs 2000").reply),
      () => {
        wait(100ms)
        tasks.map_index(10, i => ask("producer {i}", "SEND jobs 1\nx"))
      },
    )

    for reply in replies { expect parse_message(reply) is not none or reply == "EMPTY" }
    expect replies.has("EMPTY")
  })
}
