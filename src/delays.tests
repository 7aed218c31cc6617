// A delayed message is given to nobody until its delay ends, and then it's like any other.
import sim
import tasks
import server/scenarios { set_disk_fault, wait }
import ./client {
  ask, ask_timed, expect_delayed, message_in, numbers_in, receive, send, send_later, with_server,
}

with scenarios

fn with_queue(scenario: fn()) {
  with_server(() => {
    expect ask("operator", "QUEUE later 60000") == "OK"
    scenario()
  })
}

test "a delayed message is hidden, and then it takes its place by its id with no receive used" {
  with_queue(() => {
    first = ask_timed("producer", "SEND later 1 1000\nc")
    expect first.reply == "OK 1"
    expect send("later", "d") == "OK 2"
    last = ask_timed("producer", "SEND later 1 31536000000\ne")
    expect last.reply == "OK 3"
    expect ask("operator", "STATS later") == "OK 1 2 60000"
    expect_delayed("later", 2, 1000, first)

    wait(1500ms)
    for body in ["c", "d"] {
      held = receive("ann", "later")
      expect (held.body, held.receives) == (body, 1)
      expect ask("ann", "DELETE {held.handle}") == "OK"
    }

    expect ask("ann", "RECEIVE later") == "EMPTY"
    expect_delayed("later", 1, 31_536_000_000, last)
  })
}

test "a delay of 0 leaves a message visible at once" {
  with_queue(() => {
    expect send_later("later", "now", 0) == "OK 1"
    expect ask("operator", "STATS later") == "OK 1 0 60000"
    expect ask("operator", "DELAYED later") == "OK 0 0"
  })
}

test "waiting receivers are served in their order, as each delay ends" {
  with_queue(() => {
    (ann, bob, (g_sent_at, h_sent_at)) = tasks.all(
      () => ask_timed("ann", "RECEIVE later 20000"),
      () => {
        wait(50ms)
        ask_timed("bob", "RECEIVE later 20000")
      },
      () => {
        wait(100ms)
        g = ask_timed("producer", "SEND later 1 1000\ng")
        h = ask_timed("producer", "SEND later 1 300\nh")
        (g.asked_at, h.asked_at)
      },
    )

    expect (message_in(ann).body, message_in(bob).body) == ("h", "g")
    expect 300 <= ann.answered_at - h_sent_at < 320
    expect 1000 <= bob.answered_at - g_sent_at < 1020
  })
}

test "DELAYED leaves out held messages, and those of other queues" {
  with_queue(() => {
    expect ask("operator", "DELAYED nowhere") == "ERR no_queue"
    expect ask("operator", "QUEUE other 60000") == "OK"
    expect send_later("other", "elsewhere", 5000) == "OK 1"
    expect send("later", "held") == "OK 2"
    _ = receive("ann", "later")
    expect ask("operator", "DELAYED later") == "OK 0 0"
  })
}

test "DELAYED gives the time that's left as its reply is written, after waiting for a slow disk" {
  with_queue(() => {
    set_disk_fault(:slow(600ms))
    (sent, asked) = tasks.all(
      () => ask_timed("producer", "SEND later 1 5000\nx"),
      () => {
        wait(50ms)
        ask_timed("operator", "DELAYED later")
      },
    )

    expect numbers_in(asked.reply) is [1, next_ms]
      and 5000 - (asked.answered_at - sent.asked_at) <= next_ms <= 4400
  })
}
