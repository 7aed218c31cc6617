// Starts the built server on data that it saved with more memory than it now has.
import exec
import system
import unix
import ./harness {
  drain, expect_reply, fill, is_listening, launch, start_server, stop_cleanly, with_client,
}

// Fills a new server at 64M, stops it, and returns how many messages it confirmed.
fn fill_and_stop(folder: Str, body: [u8], signal: unix.SignalKind) -> Int {
  server = start_server(folder: folder)
  expect_reply("QUEUE jobs 600000", "OK")
  sent = with_client(client => fill(edit client, body))
  _ = exec.stop(server, signal, 60s)
  sent
}

fn expect_refusal(server: exec.Child) {
  errors = Exec.stream(server, :error) else panic("it's a pipe")
  var log = List<u8>()
  while errors.next() is some(piece) { log.extend(piece) }
  if not log.contains("raise STET_MEMORY") { panic("it didn't say to raise its memory") }
  if exec.wait_for_end(server) is not :exited(1) { panic("it didn't exit with 1") }
}

fn expect_all_back(server: exec.Child, body: [u8], sent: Int) {
  expect_reply("STATS jobs", "OK {sent} 0 600000")
  received = with_client(client => drain(edit client, body))
  if received != sent {
    panic("{sent} messages were sent, and {received} were received")
  }

  stop_cleanly(server, patience: 60s)
}

fn refuse_at_32_and_empty_at_48() {
  body = List.filled(100_000, u8('x'))
  sent = fill_and_stop("data", body, :term)
  cramped = launch("32M", "data", error: :pipe)
  if is_listening(cramped) { panic("it listens, though its data doesn't fit") }
  expect_refusal(cramped)
  expect_all_back(start_server(memory: "48M"), body, sent)
}

// Raises the limit in small steps. Each start has to refuse, until one can be emptied.
fn empty_at_the_lowest_limit(body_size: Size, signal: unix.SignalKind) {
  Console.print("messages of {body_size} bytes, after a {signal.name}")
  folder = "{body_size}-{signal.name}"
  body = List.filled_by(body_size, i => u8(i % 251))
  sent = fill_and_stop(folder, body, signal)
  for kib in 38 << 10..=48 << 10 by 256 {
    server = launch(system.any_setting("{kib}K"), folder, error: :pipe)
    if is_listening(server) { return expect_all_back(server, body, sent) }
    expect_refusal(server)
  }

  panic("a server that could be emptied didn't start")
}

fn main() {
  refuse_at_32_and_empty_at_48()
  for signal in [unix.SignalKind.term, :kill] {
    for size in [20_000 + Random.below(200_000), 1 << 20] {
      empty_at_the_lowest_limit(size, signal)
    }
  }
}
