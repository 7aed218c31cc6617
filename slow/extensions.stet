// Checks that a worker keeps its message while a snapshot of gigabytes holds up the commands. Under
// a memory limit they wait for the disk to take it, though the server goes on reading requests.
//
// It needs 4 GiB of memory and 7 GiB of disk, so the gate doesn't run it. From an empty folder:
//
//     PROGRAM=…/tmp/main PORT=7000 stet run …/slow/extensions.stet
import tasks
import server/listener { Connection }
import ../test/harness {
  ask, expect_message, expect_reply, start_server, stop_cleanly, with_client,
}

const timeout = 1s

// Extends as soon as a third of its time has gone, until it's canceled.
fn keep_extending(edit worker: Connection) {
  handle = expect_message(edit worker, "RECEIVE quick")
  var ms_left = timeout.ms()
  while tasks.sleep(1ms * ms_left / 3) is :woke {
    answer = tasks.uncanceled(10m, () => ask(edit worker, "EXTEND {handle} {timeout.ms()}"))
    ms_left = answer.strip_prefix("OK ")?.to_int() else panic("an extension got {answer}")
    if ms_left == 0 { panic("a timely extension left the worker no time") }
  }
}

// It's slow enough for each snapshot to finish, so that the next one is larger.
fn fill_slowly() {
  request = concat(["SEND jobs {1 << 20}\n", List.filled(1 << 20, u8('x'))])
  with_client(client => {
    while ask(edit client, request).starts_with("OK") { _ = tasks.sleep(5ms) }
  })
}

fn main() {
  server = start_server(memory: "5G")
  for settings in ["lost 60000", "quick {timeout.ms()} 1 lost", "jobs 60000"] {
    expect_reply("QUEUE {settings}", "OK")
  }

  expect_reply("SEND quick 0\n", "OK 1")
  tasks.cancel_when(fill_slowly, () => {
    with_client(worker => keep_extending(edit worker)) catch e { panic("{e}") }
  })

  stop_cleanly(server, patience: 10m)
}
