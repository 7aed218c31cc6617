// A pause of the server doesn't cost a worker its message.
import sim
import tasks
import server/scenarios { main_host, wait }
import ./client { Received, Timed, ask, ask_timed, message_in, send, with_server }

with scenarios

// A message, and when its `time_left` ends by the simulator's clock.
data Job { received: Received, ends_at: Int }

fn take_job(worker: Str, queue: Str) -> Job {
  call = ask_timed(worker, "RECEIVE {queue}")
  received = message_in(call)
  Job { received, ends_at: call.answered_at + received.ms_left }
}

fn wait_until(ms: Int) { wait(1ms * max(ms - Sim.now(), 0)) }

fn ask_at(ms: Int, connection: Str, request: Str) -> Timed {
  wait_until(ms)
  ask_timed(connection, request)
}

// Ann has a message from the queue, and the server has frozen with a second of her time left. It
// stays frozen until two seconds after that time ends.
fn with_frozen_job(queue: Str, scenario: fn(Job)) {
  with_server(() => {
    for settings in ["lost 60000", "quick 2000 1 lost", "calm 2000"] {
      expect ask("bob", "QUEUE {settings}") == "OK"
    }

    expect send(queue, "m") == "OK 1"
    job = take_job("ann", queue)
    wait_until(job.ends_at - 1000)
    main_host().pause(3s)
    scenario(job)
  })
}

test "a delete that reaches a frozen server in time works" {
  with_frozen_job("quick", job => {
    expect ask_at(job.ends_at - 500, "ann", "DELETE {job.received.handle}").reply == "OK"
    expect ask("bob", "STATS lost") == "OK 0 0 60000"
  })
}

test "an extension that reaches a frozen server in time works, though a rival asked first" {
  with_frozen_job("calm", job => {
    (rival, extension) = tasks.all(
      () => ask_at(job.ends_at - 750, "bob", "RECEIVE calm"),
      () => ask_at(job.ends_at - 500, "ann", "EXTEND {job.received.handle} 10000"),
    )

    expect rival.reply == "EMPTY"
    expect extension.reply.strip_prefix("OK ")?.to_int() is some(ms_left) and ms_left > 5000
    expect ask("ann", "DELETE {job.received.handle}") == "OK"
  })
}

test "a timeout still ends after a freeze, if its worker says nothing" {
  with_frozen_job("quick", job => {
    expect ask_at(job.ends_at + 5000, "bob", "STATS lost").reply == "OK 1 0 60000"
    expect ask("ann", "DELETE {job.received.handle}") == "ERR stale_handle"
  })
}
