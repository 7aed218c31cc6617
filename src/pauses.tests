// A pause of the server doesn't cost a worker its message.
import random { Rng }
import sim
import tasks
import server/scenarios { kill, main_host, set_disk_fault, start, wait }
import ./client {
  Received, Timed, ask, ask_timed, message_in, number_in, parse_message, send, wait_until,
  with_server,
}

with scenarios

// A message, and when its `time_left` ends by the simulator's clock.
data Job { received: Received, ends_at: Int }

fn take_job(worker: Str, queue: Str) -> Job {
  call = ask_timed(worker, "RECEIVE {queue}")
  received = message_in(call)
  Job { received, ends_at: call.answered_at + received.ms_left }
}

fn ask_at(ms: Int, connection: Str, request: Str) -> Timed {
  wait_until(ms)
  ask_timed(connection, request)
}

// Ann has a message from the queue, and the server has frozen with a second of her time left. It
// stays frozen until two seconds after that time ends.
fn with_frozen_job(queue: Str, scenario: fn(Job)) {
  with_server(() => {
    for settings in ["lost 60000", "quick 2000 1 lost", "calm 2000"] {
      expect ask("bob", "QUEUE {settings}") == "OK"
    }

    expect send(queue, "m") == "OK 1"
    job = take_job("ann", queue)
    wait_until(job.ends_at - 1000)
    main_host().pause(3s)
    scenario(job)
  })
}

test "a delete that reaches a frozen server in time works" {
  with_frozen_job("quick", job => {
    expect ask_at(job.ends_at - 500, "ann", "DELETE {job.received.handle}").reply == "OK"
    expect ask("bob", "STATS lost") == "OK 0 0 60000"
  })
}

test "an extension that reaches a frozen server in time works, though a rival asked first" {
  with_frozen_job("calm", job => {
    (rival, extension) = tasks.all(
      () => ask_at(job.ends_at - 750, "bob", "RECEIVE calm"),
      () => ask_at(job.ends_at - 500, "ann", "EXTEND {job.received.handle} 10000"),
    )

    expect rival.reply == "EMPTY"
    expect number_in(extension.reply) > 5000
    expect ask("ann", "DELETE {job.received.handle}") == "OK"
  })
}

test "a timeout still ends after a freeze, if its worker says nothing" {
  with_frozen_job("quick", job => {
    expect ask_at(job.ends_at + 5000, "bob", "STATS lost").reply == "OK 1 0 60000"
    expect ask("ann", "DELETE {job.received.handle}") == "ERR stale_handle"
  })
}

test "a pause while an extension is being saved doesn't use it up" {
  with_frozen_job("quick", job => {
    pause_count = each(1, 2)
    set_disk_fault(:slow(100ms))
    (call, _) = tasks.all(
      () => ask_at(job.ends_at - 500, "ann", "EXTEND {job.received.handle} 2000"),
      () => {
        wait_until(job.ends_at + 2050)
        for _ in 0..pause_count {
          main_host().pause(5s)
          wait(5050ms)
        }
      },
    )

    ms_left = number_in(call.reply)
    expect call.took_ms() > 2000 + 5000 * pause_count and ms_left > 1000

    // A restart doesn't take any of that time back.
    kill()
    set_disk_fault(:ok)
    start([])
    expect ask_at(call.answered_at + ms_left - 20, "cy", "DELETE {job.received.handle}").reply
      == "OK"
  })
}

test "a pause that's nowhere near the end of a timeout doesn't make it late" {
  with_server(() => {
    expect ask("operator", "QUEUE jobs 10000") == "OK"
    expect send("jobs", "m") == "OK 1"
    job = take_job("ann", "jobs")
    main_host().pause(5s)
    expect ask_at(job.ends_at + 10, "bob", "STATS jobs").reply == "OK 1 0 10000"
  })
}

// ## Drawn pauses, judged only by what the clients were told, and when

// The 250 ms that README.md asks for, and the time that a request and a reply take to travel.
const spare_ms = 260

// Returns how long the server runs before each pause, and the pause.
fn random_pauses(edit rng: Rng) -> List<(Duration, Duration)> {
  var pauses = List<(Duration, Duration)>()
  for _ in 0..1 + rng.below(6) {
    running_ms = 1 + rng.below([3, 100, 1500][rng.below(3)])
    pauses.push((1ms * running_ms, 1ms * (1 + rng.below([100, 600, 5000][rng.below(3)]))))
  }

  pauses
}

fn make_pauses(pauses: [(Duration, Duration)]) {
  for (running, pause) in pauses {
    wait(running)
    main_host().pause(pause)
    wait(pause)
  }
}

type Finish = delete | release | extend_and_delete

data Plan { timeout_ms: Int, has_maximum: Bool, early_ms: Int, finish: Finish }

fn random_plan(edit rng: Rng) -> Plan {
  Plan {
    timeout_ms: 1200 + rng.below(2000),
    has_maximum: rng.below(2) == 0,
    early_ms: rng.below(2) * rng.below(500),
    finish: Finish.all[rng.below(Finish.all.size)],
  }
}

fn finish_in_time(worker: Str, job: Job, plan: Plan) {
  handle = job.received.handle
  due_at = job.ends_at - spare_ms - plan.early_ms
  expect Sim.now() <= due_at
  match plan.finish {
    :delete => expect ask_at(due_at, worker, "DELETE {handle}").reply == "OK"
    :release => expect ask_at(due_at, worker, "RELEASE {handle} 600000").reply == "OK"
    :extend_and_delete => {
      call = ask_at(due_at, worker, "EXTEND {handle} 2000")
      ms_left = number_in(call.reply)
      expect ask_at(call.answered_at + ms_left - spare_ms, worker, "DELETE {handle}").reply == "OK"
    }
  }
}

// Each of these requests would have the server end any timeout that it thought was over.
fn pester(rival: Str, queue: Str) {
  for _ in 0..12 {
    for request in ["RECEIVE {queue} 50", "STATS {queue}", "BACKOFF {queue} 0 0"] {
      reply = ask_timed(rival, request).reply
      expect reply.starts_with("OK") or reply is "EMPTY" | "ERR unavailable"
    }
  }
}

test "if I delete, extend or release in time, no pause costs me my message" (seed: u32) {
  var rng = random.new(seed), plans = List<Plan>()
  for _ in 0..3 { plans.push(random_plan(edit rng)) }
  pauses = random_pauses(edit rng)
  sync_time = 1ms * rng.below(100)
  is_pestered = rng.below(2) == 0
  with_server(() => {
    expect ask("operator", "QUEUE lost 60000") == "OK"
    for i, plan in plans {
      limit = if plan.has_maximum { " 1 lost" } else { "" }
      expect ask("operator", "QUEUE q{i} {plan.timeout_ms}{limit}") == "OK"
      expect send("q{i}", "m") == "OK {i + 1}"
    }

    jobs = tasks.map_index(plans.size, i => take_job("worker {i}", "q{i}"))
    set_disk_fault(:slow(sync_time), optional: true)
    _ = tasks.all(
      () => make_pauses(pauses),
      () => tasks.map_index(plans.size, i => finish_in_time("worker {i}", jobs[i], plans[i])),
      () => tasks.map_index(plans.size * Int(is_pestered), i => pester("rival {i}", "q{i}")),
    )
  })
}

// Hides a new message by a delay, a receive or an extension. Returns the earliest and the latest
// that it could be due with no pause.
fn hide_message(way: Int, ms: Int) -> (Int, Int) {
  delay_ms = if way == 0 { ms } else { 0 }
  sent = ask_timed("producer", "SEND jobs 1 {delay_ms}\nm")
  expect sent.reply == "OK 1"
  if way == 0 { return (sent.asked_at + ms, sent.answered_at + ms) }

  receipt = ask_timed("ann", "RECEIVE jobs")
  held = message_in(receipt)
  if way == 1 {
    return (receipt.answered_at + held.ms_left, receipt.answered_at + ms)
  }

  call = ask_timed("ann", "EXTEND {held.handle} {ms}")
  ms_left = number_in(call.reply)
  (call.answered_at + ms_left, call.answered_at + ms)
}

test "pauses and a crash never end a timeout or delay early, or too late" (seed: u32) {
  var rng = random.new(seed)
  (way, ms) = (rng.below(3), 300 + rng.below([500, 10_000][rng.below(2)]))
  pauses = random_pauses(edit rng)
  sync_time = 1ms * rng.below(300)
  downtime = if rng.below(2) == 0 { 1ms * rng.below(3000) } else { none }
  with_server(() => {
    expect ask("operator", "QUEUE jobs {ms}") == "OK"
    set_disk_fault(:slow(sync_time), optional: true)
    ((earliest, latest), _) = tasks.all(() => hide_message(way, ms), () => make_pauses(pauses))
    set_disk_fault(:ok)
    if downtime is some(time) {
      kill()
      wait(time)
      start([])
    }

    call = ask_timed("bob", "RECEIVE jobs 50000")
    paused_ms = pauses.sum(((_, pause)) => pause.ms())
    expect parse_message(call.reply) is not none
    expect earliest <= call.answered_at <= max(latest + paused_ms, call.asked_at) + 1000
  })
}
