// Checks delays on the built server, when its memory is full and when there are very many of them.
import exec
import server/listener { Connection }
import ./harness {
  ask, expect_reply, fill, receive, start_server, stop_cleanly, sum_over_clients, with_client,
}

const client_count = 100
const max_delay_ms = 31_536_000_000
const many_messages = 500_000

// These fall all over the index, which then takes the most room.
fn long_delay_ms() -> Int { max_delay_ms - Random.below(max_delay_ms / 2) }

// Receives and releases messages until none is visible, and returns how many there were.
fn release_all(edit client: Connection) -> Int {
  var count = 0
  while receive(edit client, "RECEIVE jobs") is some(handle) {
    answer = ask(edit client, "RELEASE {handle} {long_delay_ms()}")
    if answer != "OK" { panic("a release got {answer}") }
    count += 1
  }

  count
}

// Fills the server with the smallest messages, releases them all, and kills it. Returns how many
// there were.
fn fill_release_and_crash() -> Int {
  server = start_server()
  expect_reply("QUEUE jobs 600000", "OK")
  sent = sum_over_clients(client_count, client => fill(edit client, []))
  expect_reply("BACKOFF jobs 200 700", "OK")
  released = sum_over_clients(client_count, client => release_all(edit client))
  if released != sent {
    panic("{sent} messages were sent, and {released} were released")
  }

  _ = exec.stop(server, :kill, 10s)
  sent
}

// Sends at least this many, and returns how many.
fn send_delayed(count: Int) -> Int {
  each_sends = count.ceil_div(client_count)
  sum_over_clients(client_count, client => {
    for _ in 0..each_sends {
      reply = ask(edit client, "SEND jobs 0 {long_delay_ms()}\n")
      if not reply.starts_with("OK ") { panic("a send got {reply}") }
    }

    each_sends
  })
}

// Returns how long the quickest of many tries took, since the machine may be busy.
fn time_delayed(edit client: Connection, count: Int) -> Duration {
  var quickest = forever
  for _ in 0..100 {
    asked_at = Clock.monotonic()
    reply = ask(edit client, "DELAYED jobs")
    quickest = min(quickest, Clock.monotonic() - asked_at)
    if not reply.starts_with("OK {count} ") { panic("{count} are delayed, but it got {reply}") }
  }

  quickest
}

fn main() {
  released = fill_release_and_crash()
  server = start_server(memory: "512M")
  expect_reply("STATS jobs", "OK 0 {released} 600000")

  count = released + send_delayed(many_messages - released)
  with_client(client => {
    took = time_delayed(edit client, count)
    if took > 1ms { panic("DELAYED took {took}") }
  })

  expect_reply("RECEIVE jobs", "EMPTY")
  stop_cleanly(server)
}
