// No message is with two workers while they extend, release and delete, on time or late, and an
// operator moves dead letters back. A delay counts as a hold, since nobody may be given the message
// then either. It's judged only by what the clients were told.
import random
import sim
import tasks
import server/scenarios { wait }
import ./client { Received, ask, ask_once, parse_message, send, with_server }

const timeout = 1500ms
const delay = 700ms
const max_receives = 2
const message_count = 3

// A worker was promised the message until at least `until`, by the simulator's clock.
data Hold { queue: Text, received: Received, until: Int }

shared port Told = History { add_hold, extend_hold, end_hold, add_redrive, holds, redrives }

type History { all_holds: List<Hold> = [], redrive_count: Int = 0 }

fn History.add_hold(edit self, hold: Hold) { @all_holds.push(hold) }

fn History.extend_hold(edit self, received: Received, until: Int) {
  for edit hold in @all_holds {
    if hold.received == received { hold.until = max(hold.until, until) }
  }
}

fn History.end_hold(edit self, received: Received) {
  for edit hold in @all_holds {
    if hold.received == received { hold.until = 0 }
  }
}

fn History.add_redrive(edit self) { @redrive_count += 1 }

fn History.holds(self) -> List<Hold> { @all_holds }

fn History.redrives(self) -> Int { @redrive_count }

with scenarios, Told = History {}

fn is_each_message_with_one_worker() -> Bool {
  current = Told.holds().filter(hold => hold.until > Sim.now())
  current.all(hold => current.count(other => other.received.id == hold.received.id) == 1)
}

// Returns none if the worker isn't given a message.
fn take_hold(worker: Str, queue: Str, patience_ms: Int) -> Hold? {
  asked_at = Sim.now()
  received = try parse_message(ask_once(worker, "RECEIVE {queue} {patience_ms}"))
  hold = Hold { queue, received, until: asked_at + timeout.ms() }
  Told.add_hold(hold)
  hold
}

fn serial_of(received: Received) -> Int {
  received.handle.split('.').get(1)?.to_int() else panic("a handle's second part is its serial")
}

// Sends a request that has the hold's handle, and checks whether it should have been refused.
fn use_handle(worker: Str, hold: Hold, request: Str) -> Text {
  was_redelivered = Told.holds().any(
    other => other.received.id == hold.received.id
      and serial_of(other.received) > serial_of(hold.received)
  )
  reply = ask_once(worker, request)
  if was_redelivered { expect not reply.starts_with("OK") }
  if reply is "ERR stale_handle" | "ERR no_message" { expect Sim.now() >= hold.until }
  reply
}

// Returns whether the release was confirmed.
fn release(worker: Str, hold: Hold) -> Bool {
  released_at = Sim.now()
  Told.end_hold(hold.received)  // It may take effect even if no reply comes.
  reply = use_handle(worker, hold, "RELEASE {hold.received.handle} {delay.ms()}")
  is_last_receive = hold.queue == "jobs" and hold.received.receives == max_receives
  if reply == "OK" and not is_last_receive {
    Told.extend_hold(hold.received, released_at + delay.ms())
  }

  reply == "OK"
}

type Act = extend | release | delete | outstay_timeout

// Receives a message, acts on it, and then abandons it if it's still there.
fn work(worker: Str, queue: Str, acts: [Act]) {
  var hold = take_hold(worker, queue, patience_ms: 2000) else return
  received = hold.received
  for act in acts {
    match act {
      :outstay_timeout => wait(timeout + 200ms)
      :extend => {
        extended_at = Sim.now()
        if use_handle(worker, hold, "EXTEND {received.handle} 2500").starts_with("OK") {
          hold.until = extended_at + 2500
          Told.extend_hold(received, hold.until)
        }
      }
      :release => {
        if release(worker, hold) {
          for request in ["EXTEND {received.handle} 1", "DELETE {received.handle}"] {
            expect not ask_once(worker, request).starts_with("OK")
          }
        }

        return
      }
      :delete => {
        // Nobody may ever be given a deleted message.
        if use_handle(worker, hold, "DELETE {received.handle}") == "OK" {
          Told.extend_hold(received, Int.max_value())
        }

        return
      }
    }
  }
}

fn redrive_now_and_then() {
  for _ in 0..6 {
    wait(1300ms)
    reply = ask_once("operator", "REDRIVE dead")
    if reply is not "OK 0" | "ERR full" | "ERR unavailable" { Told.add_redrive() }
  }
}

// What one worker does: for each receive, the queue and what follows.
type Shift = List<(Text, List<Act>)>

fn run_shifts(shifts: [Shift], faults: [sim.FaultKind]) {
  with_server(() => {
    expect ask("operator", "QUEUE dead {timeout.ms()}") == "OK"
    expect ask("operator", "QUEUE jobs {timeout.ms()} {max_receives} dead") == "OK"
    for id in 1..=message_count { expect send("jobs", "job") == "OK {id}" }

    always(is_each_message_with_one_worker, () => simulate(only: faults, () => {
      _ = tasks.all(redrive_now_and_then, () => tasks.map_index(shifts.size, i => {
        for (queue, acts) in shifts[i] { work("worker {i}", queue, acts) }
      }))
    }))

    // Only a redrive gives a message more receives.
    in_jobs = Told.holds().filter(hold => hold.queue == "jobs").map(hold => hold.received)
    expect in_jobs.all(received => received.receives <= max_receives)
    for id in 1..=message_count {
      expect in_jobs.count(received => received.id == id) <= max_receives * (1 + Told.redrives())
    }
  })
}

test "whatever fails, no message is with two workers as they extend, delete and redrive" {
  set_time_limit(120s)
  run_shifts(
    [
      [("jobs", [:extend, :delete]), ("jobs", [:extend]), ("jobs", [])],
      [("jobs", [:outstay_timeout, :extend, :delete]), ("jobs", []), ("jobs", [:delete])],
      [("jobs", []), ("jobs", []), ("jobs", []), ("jobs", [])],
      [("dead", []), ("dead", [:outstay_timeout, :extend])],
    ],
    sim.FaultKind.all,
  )

  // The scene does reach a redrive, a dead letter and a delete.
  if Sim.fault_count() == 0 {
    expect Told.redrives() > 0
    expect Told.holds().any(hold => hold.queue == "dead")
    expect Told.holds().any(hold => hold.until == Int.max_value())
  }
}

test "whatever fails, nobody is given a message that's held or delayed as workers release it" {
  set_time_limit(120s)
  run_shifts(
    [
      [("jobs", [:release]), ("jobs", [:extend, :release]), ("jobs", [:release])],
      [("jobs", [:outstay_timeout, :release]), ("jobs", [:release])],
      [("jobs", [:release]), ("jobs", []), ("jobs", [:release])],
      [("dead", [:release]), ("dead", [:release])],
    ],
    sim.FaultKind.all,
  )

  if Sim.fault_count() == 0 { expect Told.holds().any(hold => hold.queue == "dead") }
}

fn random_shift(edit rng: random.Rng) -> Shift {
  var shift = Shift()
  for _ in 0..5 {
    queue = if rng.below(4) == 0 { "dead" } else { "jobs" }
    var acts = List<Act>()
    for _ in 0..rng.below(3) {
      acts.push(match rng.below(8) {
        0 => :delete
        1..=3 => :extend
        4..=5 => :release
        else => :outstay_timeout
      })
    }

    shift.push((queue, acts))
  }

  shift
}

test "no message is with two workers, whatever they choose to do" (seed: u32) {
  var rng = random.new(seed), shifts = List<Shift>()
  for _ in 0..4 { shifts.push(random_shift(edit rng)) }
  run_shifts(shifts, [])
}

test "whatever fails, a message is never with two workers, or received too often" {
  with_server(() => {
    expect ask("operator", "QUEUE dead 1000") == "OK"
    expect ask("operator", "QUEUE jobs {timeout.ms()} {max_receives} dead") == "OK"
    expect send("jobs", "poison") == "OK 1"

    always(is_each_message_with_one_worker, () => simulate(() => {
      _ = tasks.map_index(3, i => {
        for _ in 0..6 { _ = take_hold("worker {i}", "jobs", patience_ms: 500) }
      })
    }))

    expect Told.holds().size <= max_receives
    if Sim.fault_count() == 0 { expect Told.holds().size == max_receives }
  })
}
