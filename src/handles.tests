// Only a message's latest handle deletes or extends it.
import server/scenarios { power_loss, start, wait }
import ./client { ask, extend, number_in, receive, with_held_message }

with scenarios

test "a deleted message never comes back, and its handle is spent" {
  with_held_message(held => {
    expect ask("ann", "DELETE {held.handle}") == "OK"
    wait(20s)
    expect ask("bob", "RECEIVE jobs") == "EMPTY"
    expect ask("ann", "DELETE {held.handle}") == "ERR no_message"
    expect ask("ann", "EXTEND {held.handle} 1000") == "ERR no_message"
    expect ask("operator", "STATS jobs") == "OK 0 0 10000"
  })
}

test "after a redelivery the old handle is refused, even once the new one has timed out" {
  with_held_message(held => {
    wait(10s)
    again = receive("bob", "jobs")
    wait(each(0s, 20s))
    expect ask("ann", "DELETE {held.handle}") == "ERR stale_handle"
    expect ask("ann", "EXTEND {held.handle} 1000") == "ERR stale_handle"
    expect ask("bob", "DELETE {again.handle}") == "OK"
  })
}

test "a handle can't be made up from an older one" {
  with_held_message(held => {
    wait(10s)
    _ = receive("bob", "jobs")
    secret = held.handle.strip_prefix("1.1.") else panic("a handle begins with an id and a serial")
    expect ask("ann", "DELETE 1.2.{secret}") == "ERR stale_handle"
  })
}

test "an extension counts from the time of its request" {
  with_held_message(held => {
    wait(8s)
    extend("ann", held, 20_000)
    wait(19s)
    expect ask("bob", "RECEIVE jobs") == "EMPTY"
    wait(1s)
    expect receive("bob", "jobs").receives == 2
  })
}

test "an extension never shortens a timeout" {
  with_held_message(held => {
    reply = ask("ann", "EXTEND {held.handle} 1")
    expect 9500 < number_in(reply) < 10_000
    wait(9s)
    expect ask("bob", "RECEIVE jobs") == "EMPTY"
  })
}

test "a late worker's handle works until someone else receives the message" {
  with_held_message(held => {
    wait(11s)
    extend("ann", held, 5000)
    expect ask("bob", "RECEIVE jobs") == "EMPTY"
    wait(6s)
    expect ask("ann", "DELETE {held.handle}") == "OK"
    expect ask("bob", "RECEIVE jobs") == "EMPTY"
  })
}

test "a restart keeps the latest handle and its extension, and still refuses the old one" {
  with_held_message(held => {
    wait(10s)
    again = receive("bob", "jobs")
    extend("bob", again, 60_000)
    if each(true, false) { power_loss() }
    start([])
    wait(30s)
    expect ask("cy", "RECEIVE jobs") == "EMPTY"
    expect ask("cy", "DELETE {held.handle}") == "ERR stale_handle"
    expect ask("cy", "DELETE {again.handle}") == "OK"
  })
}
