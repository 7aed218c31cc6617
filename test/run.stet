// Checks the built server, for what a simulation can't show: real sockets, a real disk and memory.
import exec
import tasks
import ./harness {
  drain, expect_reply, fill, receive, start_server, stop_cleanly, sum_over_clients, with_client,
}

const largest_body_size = 1 << 20
const client_count = 100

// Fills the server's memory, kills it, and gets every message back. Returns how many there were.
fn fill_crash_and_drain(body: [u8]) -> Int {
  first_run = start_server()
  expect_reply("QUEUE jobs 600000", "OK")
  sent = sum_over_clients(client_count, client => fill(edit client, body))
  _ = exec.stop(first_run, :kill, 10s)

  second_run = start_server()
  expect_reply("STATS jobs", "OK {sent} 0 600000")
  received = sum_over_clients(client_count, client => drain(edit client, body))
  if received != sent {
    panic("{sent} messages were sent, and {received} were received")
  }

  // An emptied server has its memory back, for at least half of its limit in large messages.
  large_body = List.filled(largest_body_size, u8('x'))
  room = with_client(client => fill(edit client, large_body))
  if room < 32 { panic("an emptied server had room for only {room} MiB") }
  _ = sum_over_clients(client_count, client => drain(edit client, large_body))

  stop_cleanly(second_run)
  sent
}

// Fills the server with the smallest messages, and has them all become dead letters.
fn fill_with_dead_letters() {
  dead = "d".repeat(128)
  server = start_server()
  expect_reply("QUEUE {dead} 600000", "OK")
  expect_reply("QUEUE jobs 1 1 {dead}", "OK")
  sent = sum_over_clients(client_count, client => fill(edit client, []))
  abandoned = sum_over_clients(client_count, client => {
    var count = 0
    while receive(edit client, "RECEIVE jobs") is not none { count += 1 }
    count
  })

  if abandoned != sent {
    panic("{sent} messages were sent, and {abandoned} were received")
  }

  _ = tasks.sleep(2ms)
  expect_reply("REDRIVE {dead}", "OK {sent}")
  expect_reply("STATS jobs", "OK {sent} 0 1 1 {dead}")
  stop_cleanly(server)
}

fn main() {
  for size in [0, largest_body_size] {
    count = fill_crash_and_drain(List.filled_by(size, i => u8(i % 251)))
    Console.print("{count} messages of {size} bytes came back")
  }

  fill_with_dead_letters()
}
