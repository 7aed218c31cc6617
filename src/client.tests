// A client for the tests that run the real main on a simulated network, disk and clock.
import sim
import server/scenarios { close, kill, power_loss, send_sigterm, wait, write_bytes }
import ./main

pub fn with_server(scenario: fn()) {
  scenarios.run(main.main, settings: ["--listen", "127.0.0.1:8090"], scenario)
}

pub type Stop = shutdown | crash | power_failure

pub fn stop(how: Stop) {
  match how {
    :shutdown => send_sigterm()
    :crash => kill()
    :power_failure => power_loss()
  }
}

// Sends a line on the named connection, which stays open. Returns the reply without its last
// newline, or "" if none comes within five seconds.
pub fn ask(connection: Str, request: Str) -> Text {
  write_bytes(connection, "{request}\n", 5s).bytes().utf8_lossy().trim_suffix("\n")
}

// Like `ask`, but it then closes the connection, so that a reply that a fault held up isn't taken
// for the next one.
pub fn ask_once(connection: Str, request: Str) -> Text {
  reply = ask(connection, request)
  close(connection)
  reply
}

// A reply, with when its request was sent and when it came, by the simulator's clock.
pub data Timed { reply: Text, asked_at: Int, answered_at: Int }

pub fn Timed.took_ms(self) -> Int { @answered_at - @asked_at }

// `write_bytes` returns this long after the reply, but at once if the connection is closed or
// refused.
const listening_ms = 100

// Like `ask`, but it waits up to a minute.
pub fn ask_timed(connection: Str, request: Str) -> Timed {
  asked_at = Sim.now()
  reply = write_bytes(connection, "{request}\n", 60s)
  has_listened = not reply.is_closed() and not reply.bytes().is_empty()
  answered_at = if has_listened { Sim.now() - listening_ms } else { Sim.now() }
  Timed { reply: reply.bytes().utf8_lossy().trim_suffix("\n"), asked_at, answered_at }
}

pub fn wait_until(ms: Int) { wait(1ms * max(ms - Sim.now(), 0)) }

pub fn send(queue: Str, body: Str) -> Text { ask("producer", "SEND {queue} {body.size}\n{body}") }

pub fn send_later(queue: Str, body: Str, delay_ms: Int) -> Text {
  ask("producer", "SEND {queue} {body.size} {delay_ms}\n{body}")
}

// Fails the test unless the reply is OK and some numbers.
pub fn numbers_in(reply: Str) -> List<Int> {
  numbers = reply.strip_prefix("OK ") else panic("expected OK and numbers, but got {reply}")
  numbers.split(' ').map(word => word.to_int() else panic("expected only numbers in {reply}"))
}

// Fails the test unless the reply is OK and one number.
pub fn number_in(reply: Str) -> Int {
  [number] = numbers_in(reply) else panic("expected one number, but got {reply}")
  number
}

pub data Received { id: Int, handle: Text, ms_left: Int, receives: Int, body: Text }

// Returns none if the reply isn't a whole message.
pub fn parse_message(reply: Str) -> Received? {
  (heading, rest) = reply.cut('\n')
  body = try rest
  ["MESSAGE", id, handle, ms_left, receives, size] = heading.split(' ').list() else return none
  if size != "{body.size}" { return none }
  Received {
    id: try id.to_int(),
    handle,
    ms_left: try ms_left.to_int(),
    receives: try receives.to_int(),
    body,
  }
}

pub fn message_in(call: Timed) -> Received {
  parse_message(call.reply) else panic("expected a message, but got {call.reply}")
}

// Fails the test unless the queue has a message to give at once.
pub fn receive(connection: Str, queue: Str) -> Received {
  reply = ask(connection, "RECEIVE {queue}")
  parse_message(reply) else panic("expected a message, but got {reply}")
}

// Fails the test unless the worker gets a message, for `timeout_ms` less what the request took.
pub fn receive_for(connection: Str, queue: Str, timeout_ms: Int) -> Received {
  call = ask_timed(connection, "RECEIVE {queue}")
  held = message_in(call)
  expect timeout_ms - call.took_ms() <= held.ms_left <= timeout_ms
  held
}

// Fails the test unless the worker then has `timeout_ms`, less what the request took.
pub fn extend(connection: Str, held: Received, timeout_ms: Int) {
  call = ask_timed(connection, "EXTEND {held.handle} {timeout_ms}")
  expect timeout_ms - call.took_ms() <= number_in(call.reply) <= timeout_ms
}

// Fails the test unless the message is given back.
pub fn release(connection: Str, held: Received, delay_ms: Int? = none) -> Timed {
  request = delay_ms.map(ms => "RELEASE {held.handle} {ms}") else "RELEASE {held.handle}"
  call = ask_timed(connection, request)
  expect call.reply == "OK"
  call
}

// Fails the test unless the queue has `count` delayed messages, and the soonest is due `delay_ms`
// after the server took the request of `cause`.
pub fn expect_delayed(queue: Str, count: Int, delay_ms: Int, cause: Timed) {
  call = ask_timed("auditor {Sim.now()}", "DELAYED {queue}")
  expect numbers_in(call.reply) is [delayed, next_ms]
    and delayed == count
    and delay_ms - (call.answered_at - cause.asked_at) <= next_ms
    and next_ms <= delay_ms - (call.asked_at - cause.answered_at)
}

// Runs a scenario with the message "paint" in the queue "jobs".
pub fn with_one_message(timeout_ms: Int, scenario: fn()) {
  with_server(() => {
    expect ask("operator", "QUEUE jobs {timeout_ms}") == "OK"
    expect send("jobs", "paint") == "OK 1"
    scenario()
  })
}

// Runs a scenario in which Ann has just received that message, for ten seconds.
pub fn with_held_message(scenario: fn(Received)) {
  with_one_message(10_000, () => scenario(receive_for("ann", "jobs", 10_000)))
}
