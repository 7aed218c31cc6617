// A queue that's no longer in use can be removed, and its name used again.
import server/scenarios { set_disk_fault, start, wait }
import ./client { Stop, ask, ask_timed, message_in, receive, release, send, stop, with_server }

with scenarios

test "once a queue is removed, every request treats its name as one that was never made" {
  with_server(() => {
    expect ask("operator", "QUEUE jbos 30000") == "OK"
    expect ask("operator", "RECEIVE jbos") == "EMPTY"
    expect ask("operator", "REMOVE jbos") == "OK"
    for word in ["STATS", "DELAYED", "BACKOFF", "RECEIVE", "REDRIVE", "REMOVE"] {
      expect ask("operator", "{word} jbos") == "ERR no_queue"
    }

    expect send("jbos", "lost") == "ERR no_queue"
    expect ask("operator", "BACKOFF jbos 1 2") == "ERR no_queue"
    expect ask("operator", "QUEUE jobs 1000 2 jbos") == "ERR no_dead_letter_queue"
  })
}

test "a queue with a visible, held or delayed message is in use" {
  with_server(() => {
    expect ask("operator", "QUEUE batch 60000") == "OK"
    expect send("batch", "j") == "OK 1"
    expect ask("operator", "REMOVE batch") == "ERR in_use"
    first = receive("ann", "batch")
    expect ask("operator", "REMOVE batch") == "ERR in_use"
    _ = release("ann", first, 1000)
    expect ask("operator", "REMOVE batch") == "ERR in_use"

    second = message_in(ask_timed("ann", "RECEIVE batch 20000"))
    expect (second.body, second.receives) == ("j", 2)
    expect ask("ann", "DELETE {second.handle}") == "OK"
    expect ask("operator", "REMOVE batch") == "OK"
    expect ask("ann", "DELETE {second.handle}") == "ERR no_message"
  })
}

test "an empty queue is in use while any other names it for dead letters" {
  with_server(() => {
    expect ask("operator", "QUEUE dead 1000") == "OK"
    for queue in ["jobs", "mail"] { expect ask("operator", "QUEUE {queue} 1000 2 dead") == "OK" }
    expect ask("operator", "REMOVE dead") == "ERR in_use"
    expect ask("operator", "REMOVE jobs") == "OK"
    expect ask("operator", "REMOVE dead") == "ERR in_use"
    expect ask("operator", "QUEUE mail 1000") == "OK"
    expect ask("operator", "REMOVE dead") == "OK"
  })
}

test "an empty queue is in use while a dead letter could be redriven to it, from however far" {
  with_server(() => {
    for line in ["archive 1000", "dead 1000 1 archive", "jobs 1000 1 dead"] {
      expect ask("operator", "QUEUE {line}") == "OK"
    }

    expect send("jobs", "poison") == "OK 1"
    for queue in ["jobs", "dead"] { _ = release("ann", receive("ann", queue)) }
    expect ask("operator", "QUEUE jobs 1000") == "OK"
    start([])
    expect ask("later", "REMOVE jobs") == "ERR in_use"
    expect ask("later", "REMOVE dead") == "OK"  // The message only passed through this one.

    var held = receive("later", "archive")
    expect ask("later", "REMOVE jobs") == "ERR in_use"
    if each(true, false) {
      wait(1s)
      expect ask("later", "REDRIVE archive") == "OK 1"
      held = receive("later", "jobs")
    }

    expect ask("later", "DELETE {held.handle}") == "OK"
    expect ask("later", "REMOVE jobs") == "OK"
  })
}

test "a queue that's made under a removed one's name starts afresh, and ids go on counting" {
  with_server(() => {
    expect ask("operator", "QUEUE failed 1000") == "OK"
    expect ask("operator", "QUEUE again 5000 2 failed") == "OK"
    expect ask("operator", "BACKOFF again 100 400") == "OK"
    expect send("again", "j") == "OK 1"
    held = receive("ann", "again")
    expect ask("ann", "DELETE {held.handle}") == "OK"
    expect ask("operator", "REMOVE again") == "OK"

    if each(true, false) { start([]) }
    expect ask("later", "QUEUE again 7000") == "OK"
    expect ask("later", "STATS again") == "OK 0 0 7000"
    expect ask("later", "BACKOFF again") == "OK 0 0"
    expect ask("later", "SEND again 1\nk") == "OK 2"
    expect ask("later", "DELETE {held.handle}") == "ERR no_message"
  })
}

test "a removal survives a crash, a power failure and a shutdown, and leaves other queues alone" {
  with_server(() => {
    expect ask("operator", "QUEUE first 1000") == "OK"
    expect ask("operator", "QUEUE second 60000") == "OK"
    expect ask("operator", "BACKOFF second 10 20") == "OK"
    expect send("second", "l") == "OK 1"
    held = receive("ann", "second")
    expect ask("operator", "REMOVE first") == "OK"

    stop(each(Stop.all))
    start([])
    expect ask("later", "STATS first") == "ERR no_queue"
    expect ask("later", "QUEUE third 500") == "OK"
    expect ask("later", "STATS third") == "OK 0 0 500"
    expect ask("later", "STATS second") == "OK 0 1 60000"
    expect ask("later", "BACKOFF second") == "OK 10 20"
    expect ask("later", "DELETE {held.handle}") == "OK"
  })
}

test "a removal that's malformed, or doesn't fit on the disk, removes nothing" {
  with_server(() => {
    expect ask("operator", "QUEUE second 60000") == "OK"
    for request in ["REMOVE", "REMOVE second now", "REMOVE a/b"] {
      expect ask(request, request) == "ERR bad_request"
    }

    set_disk_fault(:full)
    expect ask("operator", "REMOVE second") == "ERR full"
    expect ask("operator", "STATS second") == "OK 0 0 60000"
  })
}
