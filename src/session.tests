// One long session on one server, for the corners that no other test reaches. Each step goes on
// from the data that those before it left.
import server/scenarios { run_command, wait, write_bytes, write_bytes_until }
import ./client { ask, ask_timed, message_in, numbers_in, receive, release, send, with_server }

with scenarios

fn make_three_dead_letters() {
  for settings in ["lost 60000", "quick 2000 1 lost"] {
    expect ask("operator", "QUEUE {settings}") == "OK"
  }

  for i, body in ["o", "p", "r"] {
    expect send("quick", body) == "OK {i + 1}"
    _ = release("ann", receive("ann", "quick"))
  }
}

fn expect_case_to_matter_but_not_spacing() {
  for settings in ["Post 5000", "post 0700"] { expect ask("operator", "QUEUE {settings}") == "OK" }
  expect ask("operator", "STATS Post") == "OK 0 0 5000"
  expect ask("operator", "STATS post") == "OK 0 0 700"
  expect ask("operator", " STATS\tpost ") == "OK 0 0 700"
}

fn expect_one_write_to_be_answered_in_order() {
  requests = "QUEUE piped 60000\nSEND piped 1\nu\nRECEIVE post 300\nSTATS nowhere\nSTATS piped\n"
  expected = "OK\nOK 4\nEMPTY\nERR no_queue\nOK 1 0 60000\n"
  replies = write_bytes_until("piper", requests, 5s, so_far => so_far.bytes().size >= expected.size)
  expect replies.bytes().utf8_lossy() == expected
}

fn expect_a_delay_to_start_once_its_body_has_come() {
  expect write_bytes("producer", "SEND piped 1 1000\n", 2s).bytes().is_empty()
  expect ask("producer", "v") == "OK 5"
  expect numbers_in(ask("operator", "DELAYED piped")) is [1, next_ms] and next_ms > 500
}

fn expect_new_settings_to_apply_to_a_held_message() {
  for settings in ["aside 60000", "moody 1000 1 lost"] {
    expect ask("operator", "QUEUE {settings}") == "OK"
  }

  expect send("moody", "w") == "OK 6"
  _ = receive("ann", "moody")
  expect ask("operator", "QUEUE moody 1000 2 aside") == "OK"
  again = message_in(ask_timed("bob", "RECEIVE moody 5000"))
  expect (again.body, again.receives) == ("w", 2)
  _ = release("bob", again)
  expect ask("operator", "STATS aside") == "OK 1 0 60000"
  expect ask("operator", "STATS lost") == "OK 3 0 60000"
}

fn expect_redriven_messages_ahead_of_newer_ones() {
  expect send("quick", "x") == "OK 7"
  expect ask("operator", "REDRIVE lost") == "OK 3"
  for body in ["o", "p", "r", "x"] {
    held = receive("ann", "quick")
    expect (held.body, held.receives) == (body, 1)
    expect ask("ann", "DELETE {held.handle}") == "OK"
  }
}

fn expect_an_unfinished_request_to_be_dropped_after_a_minute() {
  early = write_bytes("stalled", "SEND piped 5\nab", 55s)
  expect early.bytes().is_empty() and not early.is_closed()
  late = write_bytes("stalled", "", 10s)
  expect late.bytes().is_empty() and late.is_closed()
  expect ask("operator", "STATS piped") == "OK 2 0 60000"
}

fn expect_other_servers_not_to_start() {
  for (arguments, exit_code) in [
    ("--listen 127.0.0.1:8091", 3),
    ("--listen 127.0.0.1:8090 --data other", 1),
    ("--listen 127.0.0.1:8091 --data other --colour", 2),
  ] {
    other = run_command(arguments)
    expect other.exit_code == exit_code
    expect not other.stdout.contains("listening")
  }

  expect ask("operator", "STATS piped") == "OK 2 0 60000"
}

test "a session with odd spacing, pipelined and slow requests, a redrive and rival servers" {
  with_server(() => {
    make_three_dead_letters()
    expect_case_to_matter_but_not_spacing()
    expect_one_write_to_be_answered_in_order()
    expect_a_delay_to_start_once_its_body_has_come()
    expect_new_settings_to_apply_to_a_held_message()
    expect_redriven_messages_ahead_of_newer_ones()
    expect_an_unfinished_request_to_be_dropped_after_a_minute()
    expect_other_servers_not_to_start()
  })
}
