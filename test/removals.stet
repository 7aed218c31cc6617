// Checks removals on the built server: at the limit of queues, when its memory is full, and when
// very many queues come and go.
import exec
import server/listener { Connection }
import ./harness {
  ask, expect_message, expect_reply, fill, start_server, stop_cleanly, sum_over_clients,
  with_client, with_clients,
}

const client_count = 100
const max_queues = 10_000

fn expect_ok(edit client: Connection, request: Str) {
  reply = ask(edit client, request)
  if not reply.starts_with("OK") { panic("{request} got {reply}") }
}

// Makes a queue with the longest name, uses it in every way that takes memory, and removes it.
fn run_batch(edit client: Connection) {
  queue = "{Random.below(1 << 62)}".pad_start(128, 'q')
  expect_ok(edit client, "QUEUE {queue} 600000 1 jobs")
  expect_ok(edit client, "BACKOFF {queue} 200 700")
  if ask(edit client, "RECEIVE {queue}") != "EMPTY" { panic("a new queue had a message") }
  expect_ok(edit client, "SEND {queue} 0\n")
  handle = expect_message(edit client, "RECEIVE {queue} 1000")
  expect_ok(edit client, "DELETE {handle}")
  expect_ok(edit client, "REMOVE {queue}")
}

// Has each client run that many batches on a new server, and returns how many KiB it then has room
// for.
fn room_after(batches: Int, folder: Str) -> Int {
  server = start_server(folder: folder)
  expect_reply("QUEUE jobs 600000", "OK")
  with_clients(client_count, (_, client) => {
    for _ in 0..batches { run_batch(edit client) }
  })

  room = 64 * with_client(client => fill(edit client, List.filled(64 << 10, u8('x'))))
  _ = exec.stop(server, :kill, 10s)
  room
}

// Sends the request for each of "run2" to "run9999", over several connections.
fn ask_for_each_run(request: pure fn(Text) -> Text) {
  with_clients(client_count, (i, client) => {
    for number in 2 + i..max_queues by client_count {
      expect_ok(edit client, request("run{number}"))
    }
  })
}

fn remove_at_the_limits() {
  server = start_server()
  for queue in ["jobs", "run1"] { expect_reply("QUEUE {queue} 1000", "OK") }
  ask_for_each_run(queue => "QUEUE {queue} 1000")
  expect_reply("QUEUE spare 1000", "ERR too_many_queues")
  expect_reply("REMOVE run1", "OK")
  expect_reply("QUEUE spare 1000", "OK")
  expect_reply("QUEUE run1 1000", "ERR too_many_queues")

  sent = sum_over_clients(client_count, client => fill(edit client, []))
  expect_reply("REMOVE jobs", "ERR in_use")
  expect_reply("REMOVE spare", "OK")
  ask_for_each_run(queue => "REMOVE {queue}")
  expect_reply("STATS jobs", "OK {sent} 0 1000")
  stop_cleanly(server)
}

fn main() {
  remove_at_the_limits()

  // Any busy server takes about 600 KiB more at first, so both runs go past that. A loss of 18
  // bytes for each further queue would fail.
  (early, late) = (room_after(200, "early"), room_after(800, "late"))
  Console.print("room for {early} KiB after 20,000 queues, and {late} KiB after 80,000")
  if late < early - 1024 { panic("queues that came and went left memory in use") }
}
