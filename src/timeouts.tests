// A received message is hidden until its timeout passes, whatever happens meanwhile.
import server/scenarios { kill, move_clock, power_loss, send_sigterm, start, wait }
import ./client { ask, receive, send, with_held_message, with_server }

with scenarios

test "a message is hidden until its timeout passes, and then it comes back" {
  with_held_message(_ => {
    wait(9500ms)
    expect ask("bob", "RECEIVE jobs") == "EMPTY"
    expect ask("operator", "STATS jobs") == "OK 0 1 10000"
    wait(300ms)
    expect ask("operator", "STATS jobs") == "OK 1 0 10000"
    again = receive("bob", "jobs")
    expect (again.id, again.receives, again.body) == (1, 2, "paint")
  })
}

test "a shorter timeout for the queue doesn't cut short one that was already given" {
  with_held_message(_ => {
    expect ask("operator", "QUEUE jobs 1") == "OK"
    wait(9s)
    expect ask("bob", "RECEIVE jobs") == "EMPTY"
    wait(1s)
    expect receive("bob", "jobs").timeout_ms == 1
  })
}

test "a jump of the machine's date neither ends a timeout nor holds it up" {
  with_held_message(_ => {
    move_clock(each(1h, -1h))
    wait(9s)
    expect ask("bob", "RECEIVE jobs") == "EMPTY"
    wait(1s)
    expect receive("bob", "jobs").receives == 2
  })
}

type Stop = shutdown | crash | power_failure

test "a timeout and a receive count outlast a restart, and the time that it's down counts" {
  with_held_message(_ => {
    match each(Stop.all) {
      :shutdown => send_sigterm()
      :crash => kill()
      :power_failure => power_loss()
    }

    wait(5s)
    start([])
    expect ask("bob", "RECEIVE jobs") == "EMPTY"
    wait(5s)
    expect receive("bob", "jobs").receives == 2
  })
}

test "a date that was set back before a restart doesn't hold a message up" {
  with_held_message(_ => {
    send_sigterm()
    move_clock(-1h)
    start([])
    expect ask("bob", "RECEIVE jobs") == "EMPTY"
    wait(10s)
    expect receive("bob", "jobs").receives == 2
  })
}

test "a date that was corrected long before a restart isn't taken for time that it was down" {
  with_server(() => {
    expect ask("operator", "QUEUE jobs 10000") == "OK"
    move_clock(each(1h, -1h))
    wait(1m)
    expect send("jobs", "paint") == "OK 1"
    _ = receive("ann", "jobs")

    send_sigterm()
    wait(5s)
    start([])
    expect ask("bob", "RECEIVE jobs") == "EMPTY"
    wait(5s)
    expect receive("bob", "jobs").receives == 2
  })
}
