// Parses requests and words the replies. README.md describes both.
import error
import uuid
import ./broker { Delays, Delivery, Stats }
import ./commands { Answer }
import ./messages { Body, Handle, MessageId }
import ./queue_policy { Backoff, Delay, MaxReceives, Policy, QueueName, ReceiveLimit, Timeout }
import ./refusal { Refusal, is_out_of_room }

pub const max_line_size = 512
pub const max_body_size = 1 << 20

pub type BodySize = Int where 0 <= it <= max_body_size

pub type Request =
  | configure(queue: QueueName, policy: Policy)
  | remove(queue: QueueName)
  | set_backoff(queue: QueueName, backoff: Backoff)
  | backoff(queue: QueueName)
  | stats(queue: QueueName)
  | delays(queue: QueueName)
  | redrive(queue: QueueName)
  | send(queue: QueueName, size: BodySize, delay: Delay)
  | receive(queue: QueueName, patience: Duration)
  | delete(handle: Handle)
  | extend(handle: Handle, timeout: Timeout)
  | release(handle: Handle, delay: Delay?)

// Returns none if the line isn't a request, or if one of its values is out of range.
pub fn parse(line: [u8]) -> Request? {
  match (try line.utf8()).words().list() {
    ["QUEUE", queue, timeout] =>
      :configure(try QueueName.of(queue), Policy { timeout: try parse_timeout(timeout) })
    ["QUEUE", queue, timeout, max_receives, dead_letter_queue] => {
      limit = try parse_limit(max_receives, dead_letter_queue)
      :configure(try QueueName.of(queue), Policy { timeout: try parse_timeout(timeout), limit })
    }
    ["REMOVE", queue] => :remove(try QueueName.of(queue))
    ["BACKOFF", queue, first, longest] =>
      :set_backoff(try QueueName.of(queue), try parse_backoff(first, longest))
    ["BACKOFF", queue] => :backoff(try QueueName.of(queue))
    ["STATS", queue] => :stats(try QueueName.of(queue))
    ["DELAYED", queue] => :delays(try QueueName.of(queue))
    ["REDRIVE", queue] => :redrive(try QueueName.of(queue))
    ["SEND", queue, size] => :send(try QueueName.of(queue), try parse_size(size), 0s)
    ["SEND", queue, size, delay] =>
      :send(try QueueName.of(queue), try parse_size(size), try parse_delay(delay))
    ["RECEIVE", queue] => :receive(try QueueName.of(queue), 0s)
    ["RECEIVE", queue, patience] => :receive(try QueueName.of(queue), try parse_duration(patience))
    ["DELETE", handle] => :delete(try parse_handle(handle))
    ["EXTEND", handle, timeout] => :extend(try parse_handle(handle), try parse_timeout(timeout))
    ["RELEASE", handle] => :release(try parse_handle(handle), none)
    ["RELEASE", handle, delay] => :release(try parse_handle(handle), try parse_delay(delay))
    else => none
  }
}

fn parse_size(word: Str) -> BodySize? { BodySize.of(try word.parse_digits(10)) }

fn parse_duration(word: Str) -> Duration? { Duration.from_ms(try word.parse_digits(10)) }

fn parse_timeout(word: Str) -> Timeout? { Timeout.of(try parse_duration(word)) }

fn parse_delay(word: Str) -> Delay? { Delay.of(try parse_duration(word)) }

fn parse_backoff(first_word: Str, longest_word: Str) -> Backoff? {
  (first, longest) = (try parse_delay(first_word), try parse_delay(longest_word))
  if first <= longest { Backoff { first, longest } } else { none }
}

fn parse_limit(max_receives: Str, dead_letter_queue: Str) -> ReceiveLimit? {
  ReceiveLimit {
    max_receives: try MaxReceives.of(try max_receives.parse_digits(10)),
    dead_letter_queue: try QueueName.of(dead_letter_queue),
  }
}

fn parse_handle(word: Str) -> Handle? {
  [id, serial, secret] = word.split('.').list() else return none
  Handle {
    message: MessageId(try id.parse_digits(10)),
    serial: try Size.of(try serial.parse_digits(10)),
    secret: try uuid.parse(secret),
  }
}

// ## Replies

// A line, with its newline. If there's a body, that comes next, and then another newline.
pub data Reply {
  line: Text,
  body: Body? = none,
  time_left: Duration = 0s,  // What the line says that a worker has.
}

pub const bad_request_reply = "ERR bad_request\n"
pub const unavailable_reply = "ERR unavailable\n"

// The reply gives the time that's left at `now`, so send it without waiting for anything else.
pub fn answer_reply(answer: Answer, now: Moment) -> Reply {
  match answer {
    :done => reply_line("OK")
    :sent(id) => reply_line("OK {Int(id)}")
    :received(delivery) => delivery_reply(delivery, now)
    :extended(hidden_until) => {
      left = ms_left(hidden_until, now)
      Reply { line: "OK {left}\n", time_left: 1ms * left }
    }
    :moved(count) => reply_line("OK {count}")
  }
}

fn delivery_reply(delivery: Delivery, now: Moment) -> Reply {
  Delivery { handle, hidden_until, receives, body } = delivery
  id = Int(handle.message)
  left = ms_left(hidden_until, now)
  line = "MESSAGE {id} {handle_text(handle)} {left} {receives} {body.size}\n"
  Reply { line, body, time_left: 1ms * left }
}

fn ms_left(hidden_until: Moment, now: Moment) -> Int {
  // A worker is promised no time that it doesn't have, and loses less than a millisecond.
  claim result == 0 or (result > 0 and now.micros() + 1000 * result <= hidden_until.micros())
  claim now.micros() + 1000 * (result + 1) > hidden_until.micros()

  max(hidden_until - now, 0s).ms()
}

fn handle_text(handle: Handle) -> Text { "{Int(handle.message)}.{handle.serial}.{handle.secret}" }

pub fn stats_reply(stats: Stats) -> Reply {
  var text = "OK {stats.visible} {stats.hidden} {stats.policy.timeout.ms()}"
  if stats.policy.limit is some(limit) { text += " {limit.max_receives} {limit.dead_letter_queue}" }
  reply_line(text)
}

pub fn backoff_reply(backoff: Backoff) -> Reply {
  reply_line("OK {backoff.first.ms()} {backoff.longest.ms()}")
}

pub fn delays_reply(delays: Delays, now: Moment) -> Reply {
  soonest_end = delays.soonest_end else return reply_line("OK 0 0")
  reply_line("OK {delays.count} {ms_left(soonest_end, now)}")
}

pub fn refusal_reply(refusal: Refusal) -> Reply {
  if refusal is :empty { reply_line("EMPTY") } else { reply_line("ERR {refusal.name}") }
}

// The reply for when the disk or memory kept the server from answering.
pub fn failure_reply(failure: error.Error) -> Reply {
  if not failure.had_no_effect() { return reply_line("ERR outcome_unknown") }
  if is_out_of_room(failure) { reply_line("ERR full") } else { Reply { line: unavailable_reply } }
}

fn reply_line(text: Str) -> Reply { Reply { line: "{text}\n" } }
