// After an exit with 0, another build can open the data.
import server/scenarios {
  HostProcess, becomes_true, set_disk_fault, start, start_build, start_command,
}
import ./client { ask, send }
import ./main

with scenarios

const arguments: List<Text> = ["--listen", "127.0.0.1:8090"]

// The scene's own `send_sigterm` would kill the server after 30 seconds, so these start it as a
// command.
fn launch() -> HostProcess { start_command(arguments.join(" ")) }

fn shut_down(server: HostProcess) -> Int? {
  server.signal(:term)
  server.wait_for_exit(10m)
}

fn with_one_message(scenario: fn(HostProcess)) {
  scenarios.run(main.main, autostart: false, () => {
    server = launch()
    expect becomes_true(1s, () => server.stdout().contains("listening"))
    expect ask("operator", "QUEUE huge 60000") == "OK"
    expect send("huge", "m") == "OK 1"
    scenario(server)
  })
}

test "a shutdown takes as long as saving needs" {
  with_one_message(server => {
    set_disk_fault(:slow(25s))
    expect shut_down(server) == 0

    set_disk_fault(:ok)
    start_build(1, arguments)
    expect ask("later", "STATS huge") == "OK 1 0 60000"
  })
}

test "a shutdown that can't save says so and exits with 1, and the same build opens the data" {
  with_one_message(server => {
    set_disk_fault(:full)
    expect shut_down(server) == 1
    expect server.stderr().contains("couldn't save")

    set_disk_fault(:ok)
    start(arguments)
    expect ask("later", "STATS huge") == "OK 1 0 60000"
  })
}
