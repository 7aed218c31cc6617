// What a client sees of each request.
import server/scenarios {
  checkpoint, close, power_loss, send_sigterm, set_disk_fault, start, write_bytes,
}
import ./client { ask, receive, send, with_server }

with scenarios

test "an operator creates a queue and changes its timeout" {
  with_server(() => {
    expect ask("operator", "STATS jobs") == "ERR no_queue"
    expect ask("operator", "QUEUE jobs 30000") == "OK"
    expect ask("other", "STATS jobs") == "OK 0 0 30000"
    expect ask("operator", "QUEUE jobs 500") == "OK"
    expect ask("other", "STATS jobs") == "OK 0 0 500"
  })
}

test "queues survive a shutdown and a power failure" {
  with_server(() => {
    expect ask("first", "QUEUE jobs 30000") == "OK"
    start([])
    expect ask("second", "QUEUE mail 500") == "OK"
    power_loss()
    start([])
    expect ask("third", "STATS jobs") == "OK 0 0 30000"
    expect ask("third", "STATS mail") == "OK 0 0 500"
  })
}

test "messages are counted in their own queue, and their ids go on after a restart" {
  with_server(() => {
    for queue in ["jobs", "mail"] { expect ask("operator", "QUEUE {queue} 500") == "OK" }
    expect send("jobs", "one") == "OK 1"
    expect send("mail", "") == "OK 2"
    expect send("nowhere", "STATS jobs") == "ERR no_queue"

    start([])
    expect ask("later", "SEND jobs 3\r\ntwo\r") == "OK 3"
    expect ask("later", "STATS jobs") == "OK 2 0 500"
    expect ask("later", "STATS mail") == "OK 1 0 500"
  })
}

test "messages are received oldest first, each by one worker" {
  with_server(() => {
    expect ask("ann", "RECEIVE jobs") == "ERR no_queue"
    expect ask("operator", "QUEUE jobs 30000") == "OK"
    expect send("jobs", "two\nlines") == "OK 1"
    expect send("jobs", "") == "OK 2"

    (first, second) = (receive("ann", "jobs"), receive("bob", "jobs"))
    expect (first.id, first.receives, first.body) == (1, 1, "two\nlines")
    expect (second.id, second.receives, second.body) == (2, 1, "")
    expect ask("cy", "RECEIVE jobs") == "EMPTY"
  })
}

test "a body comes back byte for byte after a restart, whatever its size" {
  with_server(() => {
    body = List.filled_by(each(1, 4096, 4097, 65_536, 65_537, 200_000), i => u8(i % 251))
    expect ask("operator", "QUEUE jobs 30000") == "OK"
    request = concat(["SEND jobs {body.size}\n", body, "\n"])
    expect write_bytes("producer", request, 1s).bytes() == "OK 1\n"

    start([])
    reply = write_bytes("ann", "RECEIVE jobs\n", 1s).bytes()
    (line, rest) = reply.cut('\n')
    expect line.ends_with(" {body.size}")
    expect rest is some(bytes) and bytes == concat([body, "\n"])
  })
}

test "a body that's cut off, too large, or longer than its stated size isn't stored" {
  with_server(() => {
    expect ask("operator", "QUEUE jobs 500") == "OK"
    expect ask("longer", "SEND jobs 3\nfour") == "ERR bad_request"
    expect ask("too large", "SEND jobs 1048577") == "ERR bad_request"
    expect ask("cut off", "SEND jobs 9\nfour") == ""
    close("cut off")
    expect ask("operator", "STATS jobs") == "OK 0 0 500"
  })
}

test "a bad request closes the connection, and the lines after it aren't run" {
  with_server(() => {
    for line in ["HELLO", "", "QUEUE jobs 0", "x".repeat(600)] {
      reply = write_bytes("bad {line.size}", "{line}\nQUEUE jobs 500\n", 1s)
      expect reply.bytes() == "ERR bad_request\n"
      expect reply.is_closed()
    }

    expect ask("operator", "STATS jobs") == "ERR no_queue"
  })
}

test "a change that doesn't fit on the disk is refused, and has no effect" {
  with_server(() => {
    expect ask("operator", "QUEUE jobs 500") == "OK"
    set_disk_fault(:full)
    expect ask("operator", "QUEUE jobs 900") == "ERR full"
    expect ask("operator", "STATS jobs") == "OK 0 0 500"
  })
}

test "a shutdown doesn't wait for an idle client" {
  with_server(() => {
    expect ask("operator", "QUEUE jobs 500") == "OK"
    since = checkpoint()
    send_sigterm()
    expect since.exit_codes() == [0]
    expect checkpoint().at - since.at < 1000
  })
}
