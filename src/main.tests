// What a client sees of each request.
import server/scenarios { checkpoint, power_loss, send_sigterm, set_disk_fault, start, write_bytes }
import ./client { ask, with_server }

with scenarios

test "an operator creates a queue and changes its timeout" {
  with_server(() => {
    expect ask("operator", "STATS jobs") == "ERR no_queue"
    expect ask("operator", "QUEUE jobs 30000") == "OK"
    expect ask("other", "STATS jobs") == "OK 30000"
    expect ask("operator", "QUEUE jobs 500") == "OK"
    expect ask("other", "STATS jobs") == "OK 500"
  })
}

test "queues survive a shutdown and a power failure" {
  with_server(() => {
    expect ask("first", "QUEUE jobs 30000") == "OK"
    start([])
    expect ask("second", "QUEUE mail 500") == "OK"
    power_loss()
    start([])
    expect ask("third", "STATS jobs") == "OK 30000"
    expect ask("third", "STATS mail") == "OK 500"
  })
}

test "a bad request closes the connection, and the lines after it aren't run" {
  with_server(() => {
    for line in ["HELLO", "", "QUEUE jobs 0", "x".repeat(600)] {
      reply = write_bytes("bad {line.size}", "{line}\nQUEUE jobs 500\n", 1s)
      expect reply.bytes() == "ERR bad_request\n"
      expect reply.is_closed()
    }

    expect ask("operator", "STATS jobs") == "ERR no_queue"
  })
}

test "a change that doesn't fit on the disk is refused, and has no effect" {
  with_server(() => {
    expect ask("operator", "QUEUE jobs 500") == "OK"
    set_disk_fault(:full)
    expect ask("operator", "QUEUE jobs 900") == "ERR full"
    expect ask("operator", "STATS jobs") == "OK 500"
  })
}

test "a shutdown doesn't wait for an idle client" {
  with_server(() => {
    expect ask("operator", "QUEUE jobs 500") == "OK"
    since = checkpoint()
    send_sigterm()
    expect since.exit_codes() == [0]
    expect checkpoint().at - since.at < 1000
  })
}
