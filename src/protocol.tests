test "values are accepted up to their limits" {
  longest_name = "n".repeat(128)
  for line in [
    "QUEUE {longest_name} 31536000000 9223372036854775807 {longest_name}",
    "QUEUE a.B-c_9 1 1 dead",
    "REMOVE {longest_name}",
    "BACKOFF jobs 0 0",
    "BACKOFF jobs 31536000000 31536000000",
    "SEND jobs 0",
    "SEND jobs 1048576",
    "SEND jobs 1 0",
    "SEND jobs 1048576 31536000000",
    "RELEASE 1.1.{uuid.nil} 0",
    "RELEASE 1.1.{uuid.nil} 31536000000",
    "RECEIVE jobs 0",
    "RECEIVE jobs 9223372036854775807",
  ] {
    expect line.size <= max_line_size and parse(line) is not none
  }
}

test "a line with a wrong word or a value out of range isn't a request" {
  for line in [
    "queue jobs 1",
    "QUEUE jobs",
    "QUEUE {"n".repeat(129)} 1",
    "QUEUE a/b 1",
    "QUEUE jobs 0",
    "QUEUE jobs 31536000001",
    "QUEUE jobs 1 3",
    "QUEUE jobs 1 0 dead",
    "REMOVE {"n".repeat(129)}",
    "BACKOFF jobs 200",
    "BACKOFF jobs 700 200",
    "BACKOFF jobs -1 200",
    "BACKOFF jobs 0 31536000001",
    "SEND jobs -1",
    "SEND jobs 1048577",
    "SEND jobs 1 -1",
    "SEND jobs 1 1.5",
    "SEND jobs 1 31536000001",
    "RECEIVE jobs -1",
    "RECEIVE jobs 9223372036854775808",
    "DELETE 1.1",
    "DELETE 1.1.secret",
    "EXTEND 1.1.{uuid.nil} 0",
    "RELEASE 1.1",
    "RELEASE 1.1.{uuid.nil} -1",
    "RELEASE 1.1.{uuid.nil} 31536000001",
  ] {
    expect parse(line) is none
  }
}

test "a handle is read back as it was written" (id: u32, serial: Size, secret: uuid.Uuid) {
  handle = Handle { message: MessageId(Int(id)), serial, secret }
  expect parse("DELETE {handle_text(handle)}") == :delete(handle)
}

test "no line makes the parser panic" (word: Text, rest: List<u8>) {
  _ = parse(concat([
    each("QUEUE", "SEND", "RECEIVE", "EXTEND", "RELEASE", "BACKOFF", "REMOVE", ""),
    " {word} ",
    rest,
  ]))
}
