// After an exit with 0, another build can open the data.
import random { Rng }
import tasks
import server/scenarios {
  DiskFault, HostProcess, becomes_true, wait, set_disk_fault, start, start_build, start_command,
}
import ./client { ask, numbers_in, send }
import ./main

with scenarios

const arguments: List<Text> = ["--listen", "127.0.0.1:8090"]

// The scene's own `send_sigterm` would kill the server after 30 seconds, so these start it as a
// command.
fn launch() -> HostProcess { start_command(arguments.join(" ")) }

fn shut_down(server: HostProcess) -> Int? {
  server.signal(:term)
  server.wait_for_exit(10m)
}

// Runs a scenario on a server that has one message in the queue "huge".
fn with_server_process(scenario: fn(HostProcess)) {
  scenarios.run(main.main, autostart: false, () => {
    server = launch()
    expect becomes_true(1s, () => server.stdout().contains("listening"))
    expect ask("operator", "QUEUE huge 60000") == "OK"
    expect send("huge", "m") == "OK 1"
    scenario(server)
  })
}

test "a shutdown takes as long as saving needs" {
  with_server_process(server => {
    set_disk_fault(:slow(25s))
    expect shut_down(server) == 0

    set_disk_fault(:ok)
    start_build(1, arguments)
    expect ask("later", "STATS huge") == "OK 1 0 60000"
  })
}

test "a shutdown that can't save says so and exits with 1, and the same build opens the data" {
  with_server_process(server => {
    set_disk_fault(:full)
    expect shut_down(server) == 1
    expect server.stderr().contains("couldn't save")

    set_disk_fault(:ok)
    start(arguments)
    expect ask("later", "STATS huge") == "OK 1 0 60000"
  })
}

test "a shutdown saves as soon as the disk works again" {
  with_server_process(server => {
    set_disk_fault(each(DiskFault.full, :error))
    expect not send("huge", "n").starts_with("OK")
    wait(each(0s, 1m))
    set_disk_fault(:ok)
    expect shut_down(server) == 0
  })
}

fn random_fault(edit rng: Rng) -> DiskFault {
  match rng.below(6) {
    0 => :ok
    1 => :full
    2 => :error
    3 => :error_after(rng.below(6))
    else => :slow(1ms * rng.below([300, 40_000][rng.below(2)]))
  }
}

test "after an exit with 0, another build has all that was confirmed" (seed: u32) {
  var rng = random.new(seed)
  fault = random_fault(edit rng)
  send_times = List.filled_by(rng.below(4), _ => 1ms * rng.below(300))
  stop_time = 1ms * rng.below(300)
  (is_restarted, has_timeout_due) = (rng.below(2) == 0, rng.below(2) == 0)
  with_server_process(first_run => {
    if has_timeout_due {
      expect ask("ann", "QUEUE brief 400") == "OK" and send("brief", "m") == "OK 2"
      expect ask("ann", "RECEIVE brief").starts_with("MESSAGE")
    }

    // After a crash there's something to save, even if nobody asks for anything.
    if is_restarted { first_run.signal(:kill) }
    server = if is_restarted { launch() } else { first_run }
    expect becomes_true(1s, () => server.stdout().contains("listening"))

    set_disk_fault(fault, optional: true, checks_next_run: false)
    (replies, code) = tasks.all(
      () => tasks.map_index(send_times.size, i => {
        wait(send_times[i])
        ask("producer {i}", "SEND huge 1\nm")
      }),
      () => {
        wait(stop_time)
        shut_down(server)
      },
    )

    expect code == 0 or (code == 1 and fault is not :ok | :slow(_))
    set_disk_fault(:ok)
    start_build(Int(code == 0), arguments)
    count = numbers_in(ask("later", "STATS huge"))[0]
    expect 1 + replies.count(reply => reply.starts_with("OK")) <= count <= 1 + replies.size
  })
}
