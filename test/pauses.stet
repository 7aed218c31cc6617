// Freezes the built server, to check that it reads a timely request before it ends a timeout, even
// when a crowd has come first.
import exec
import net
import tasks
import unix
import server/listener
import ./harness { ask, expect_message, expect_reply, server_port, start_server, stop_cleanly }

const crowd_size = 500
const timeout = 3s

fn signal(server: exec.Child, kind: unix.SignalKind) {
  if Exec.signal(server, kind, false) is not :done { panic("the server couldn't be signaled") }
}

// Returns the reply to a delete that's sent while the server is frozen.
fn delete_behind_crowd(server: exec.Child) -> Text {
  crowd = List.filled_by(crowd_size, _ => net.connect("127.0.0.1", server_port()))
  for socket in crowd {
    var client = listener.wrap_outgoing(socket.id(), 60s)
    _ = ask(edit client, "STATS jobs")
  }

  worker_socket = net.connect("127.0.0.1", server_port())
  var worker = listener.wrap_outgoing(worker_socket.id(), 60s)
  handle = expect_message(edit worker, "RECEIVE quick")

  signal(server, :stop)
  sends = "SEND jobs 100\n{"x".repeat(100)}\n".repeat(100)
  for socket in crowd { _ = Net.write(socket, sends) }
  worker.send("DELETE {handle}\n")
  worker.flush()
  _ = tasks.sleep(timeout)

  // It runs in short bursts, so that even a quick machine takes long to get through the crowd.
  for _ in 0..10 {
    signal(server, :cont)
    _ = tasks.sleep(1ms)
    signal(server, :stop)
    _ = tasks.sleep(200ms)
  }

  signal(server, :cont)
  worker.read_line(512).utf8_lossy()
}

fn main() {
  server = start_server(memory: "512M")
  for settings in ["lost 60000", "quick {timeout.ms()} 1 lost", "jobs 60000"] {
    expect_reply("QUEUE {settings}", "OK")
  }

  expect_reply("SEND quick 0\n", "OK 1")
  reply = delete_behind_crowd(server)
  if reply != "OK" { panic("a timely delete got {reply}") }
  expect_reply("STATS lost", "OK 0 0 60000")
  stop_cleanly(server)
}
