// A client for the tests that run the real main on a simulated network, disk and clock.
import server/scenarios { write_bytes }
import ./main

pub fn with_server(scenario: fn()) {
  scenarios.run(main.main, settings: ["--listen", "127.0.0.1:8090"], scenario)
}

// Sends a line on the named connection, which stays open. Returns the reply without its last
// newline, or "" if none comes within five seconds.
pub fn ask(connection: Str, request: Str) -> Text {
  write_bytes(connection, "{request}\n", 5s).bytes().utf8_lossy().trim_suffix("\n")
}

pub fn send(queue: Str, body: Str) -> Text { ask("producer", "SEND {queue} {body.size}\n{body}") }
