// The time in a reply is what's left as the server writes it, however long the disk took.
import server/scenarios { set_disk_fault }
import ./client {
  Received, Timed, ask, ask_timed, parse_message, send, with_held_message, with_server,
}

with scenarios

fn with_one_message(timeout_ms: Int, scenario: fn()) {
  with_server(() => {
    expect ask("operator", "QUEUE jobs {timeout_ms}") == "OK"
    expect send("jobs", "hello") == "OK 1"
    scenario()
  })
}

fn message_in(call: Timed) -> Received {
  parse_message(call.reply) else panic("expected a message, but got {call.reply}")
}

test "on a quick disk a receive has nearly the whole timeout, and STATS shows all of it" {
  with_one_message(30_000, () => {
    call = ask_timed("ann", "RECEIVE jobs")
    held = message_in(call)
    expect (held.id, held.receives, held.body) == (1, 1, "hello")
    expect 30_000 - call.took_ms() <= held.timeout_ms <= 30_000
    expect ask("operator", "STATS jobs") == "OK 0 1 30000"
  })
}

test "an extension's reply leaves out the time that it took to save" {
  with_held_message(held => {
    set_disk_fault(:slow(600ms))
    call = ask_timed("ann", "EXTEND {held.handle} 60000")
    expect call.reply.strip_prefix("OK ")?.to_int() is some(ms_left)
      and 60_000 - call.took_ms() <= ms_left <= 59_400
  })
}

test "a receive's reply leaves out the time that it took to save, and the rest is the worker's" {
  with_one_message(1000, () => {
    set_disk_fault(:slow(600ms))
    first = ask_timed("ann", "RECEIVE jobs")
    ms_left = message_in(first).timeout_ms
    expect 1000 - first.took_ms() <= ms_left <= 400

    second = ask_timed("bob", "RECEIVE jobs 20000")
    expect message_in(second).receives == 2
    expect second.answered_at >= first.answered_at + ms_left
  })
}

test "a receive that took longer than the timeout to save is told 0, and still counts" {
  with_one_message(1000, () => {
    set_disk_fault(:slow(1500ms))
    held = message_in(ask_timed("ann", "RECEIVE jobs"))
    expect (held.timeout_ms, held.receives) == (0, 1)
    expect ask_timed("ann", "DELETE {held.handle}").reply == "OK"
  })
}
