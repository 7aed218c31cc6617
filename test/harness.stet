// Starts the built server and talks to it. A script runs in an empty folder, with the program's
// path in PROGRAM and a free port in PORT.
import exec
import net
import settings
import tasks
import server/listener { Connection }

pub fn server_port() -> net.Port { settings.port("PORT") else panic("PORT isn't set") }

pub fn launch(memory: Setting, folder: Str, error: exec.Stdio) -> exec.Child {
  program = Env.get("PROGRAM") else panic("PROGRAM isn't set")
  command = exec.any_program(program, ["--listen", "127.0.0.1:{server_port()}", "--data", folder])
  memory_limit = exec.EnvVar { name: "STET_MEMORY", value: memory }
  options = exec.Start { output: :pipe, error, settings: [memory_limit] }
  :started(server) = exec.start(command, options) else panic("the server didn't start")
  server
}

// Waits until the server says "listening" or exits.
pub fn is_listening(server: exec.Child) -> Bool { Exec.stream(server, :output)?.next() is not none }

pub fn start_server(memory: Setting = "64M", folder: Str = "data") -> exec.Child {
  server = launch(memory, folder, error: :inherit)
  if not is_listening(server) { panic("the server didn't start") }
  server
}

pub fn stop_cleanly(server: exec.Child, patience: Duration = 30s) {
  if exec.stop(server, :term, patience) is not :exited(0) {
    panic("the server didn't stop cleanly")
  }
}

// Runs `work` on a new connection, and then closes it.
pub fn with_client<T>(work: fn(edit Connection) -> T fails listener.EndReason) -> T {
  socket = net.connect("127.0.0.1", server_port())
  var client = listener.wrap_outgoing(socket.id(), 60s)
  work(edit client)
}

// Runs `work` on many connections at once, which are numbered from 0.
pub fn with_clients(
  count: Size,
  work: concurrent fn(Int, edit Connection) fails listener.EndReason,
) {
  _ = tasks.map_index(count, i => with_client(client => work(i, edit client)))
}

// Runs `work` on many connections at once, and adds up the results.
pub fn sum_over_clients(
  count: Size,
  work: concurrent fn(edit Connection) -> Int fails listener.EndReason,
) -> Int {
  tasks.map_index(count, _ => with_client(client => work(edit client))).sum()
}

pub fn ask(edit client: Connection, request: [u8]) -> Text {
  client.send(concat([request, "\n"]))
  client.read_line(512).utf8_lossy()
}

pub fn expect_reply(request: Str, expected: Str) {
  reply = with_client(client => ask(edit client, request))
  if reply != expected { panic("{request} got {reply}, and not {expected}") }
}

// Makes a RECEIVE request, and returns the message's handle, or none if the queue is empty. It has
// to be the first receive of a message with that body.
pub fn receive(edit client: Connection, request: Str, body: [u8] = []) -> Text? {
  reply = ask(edit client, request)
  if reply == "EMPTY" { return none }
  ["MESSAGE", _, handle, _, "1", _] = reply.words().list() else panic("a receive got {reply}")
  if client.read_exact(body.size + 1) != concat([body, "\n"]) { panic("a body was changed") }
  handle
}

pub fn expect_message(edit client: Connection, request: Str, body: [u8] = []) -> Text {
  receive(edit client, request, body) else panic("{request} got no message")
}

// Sends messages until the server is full, and returns how many it took.
pub fn fill(edit client: Connection, body: [u8]) -> Int {
  var count = 0
  loop {
    reply = ask(edit client, concat(["SEND jobs {body.size}\n", body]))
    if reply == "ERR full" { return count }
    if not reply.starts_with("OK ") { panic("a send got {reply}") }
    count += 1
  }
}

// Receives and deletes messages until there are none, and returns how many there were.
pub fn drain(edit client: Connection, body: [u8]) -> Int {
  var count = 0
  while receive(edit client, "RECEIVE jobs", body) is some(handle) {
    if ask(edit client, "DELETE {handle}") != "OK" { panic("a delete was refused") }
    count += 1
  }

  count
}
