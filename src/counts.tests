// STATS and DELAYED allow for every timeout and delay that had ended when they were asked.
import sim
import tasks
import server/scenarios { kill, set_disk_fault, start, wait }
import ./client { wait_until, ask, ask_timed, message_in, receive, send, send_later, with_server }

with scenarios

fn with_queues(scenario: fn()) {
  with_server(() => {
    for settings in ["lost 60000", "quick 2000 1 lost", "calm 2000", "bulk 60000"] {
      expect ask("operator", "QUEUE {settings}") == "OK"
    }

    scenario()
  })
}

test "the first counts after a crash allow for the time that the server was down" {
  with_queues(() => {
    for id in 1..=10 { expect send("bulk", "x".repeat(1 << 20)) == "OK {id}" }
    expect send("quick", "p") == "OK 11"
    _ = receive("ann", "quick")
    expect send_later("calm", "q", 1000) == "OK 12"
    kill()
    wait(3s)
    set_disk_fault(:slow(each(0ms, 100ms)), optional: true)
    start([])
    replies = tasks.map(["STATS lost", "DELAYED calm"], request => ask(request, request))
    expect replies == ["OK 1 0 60000", "OK 0 0"]
  })
}

test "counts allow for a timeout that ended while the disk was busy" {
  with_queues(() => {
    set_disk_fault(:slow(300ms))
    expect send("quick", "r") == "OK 1"
    receipt = ask_timed("ann", "RECEIVE quick")
    ends_at = receipt.answered_at + message_in(receipt).ms_left
    wait_until(ends_at - 50)
    (_, stats) = tasks.all(
      () => send("calm", "s"),
      () => {
        wait_until(ends_at + 150)
        ask("operator", "STATS lost")
      },
    )

    expect stats == "OK 1 0 60000"
  })
}
