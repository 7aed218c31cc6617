// Asks the built server for counts as soon as it's back from a crash, while it's still busy with
// its log.
import exec
import tasks
import ./harness { expect_message, expect_reply, start_server, stop_cleanly, with_client }

fn hide_two_messages_and_crash() {
  server = start_server(memory: "512M")
  for settings in ["lost 60000", "quick 1000 1 lost", "calm 2000", "bulk 60000"] {
    expect_reply("QUEUE {settings}", "OK")
  }

  for id in 1..=50 {
    expect_reply("SEND bulk {1 << 20}\n{"x".repeat(1 << 20)}", "OK {id}")
  }

  expect_reply("SEND quick 1\np", "OK 51")
  _ = with_client(client => expect_message(edit client, "RECEIVE quick", body: "p"))
  expect_reply("SEND calm 1 1000\nq", "OK 52")
  _ = exec.stop(server, :kill, 10s)
}

fn main() {
  hide_two_messages_and_crash()
  _ = tasks.sleep(3s)
  server = start_server(memory: "512M")
  _ = tasks.all(
    () => expect_reply("STATS lost", "OK 1 0 60000"),
    () => expect_reply("DELAYED calm", "OK 0 0"),
  )
  stop_cleanly(server)
}
