// queue --listen HOST:PORT [--data DIR]
//
// A message queue with visibility timeouts. README.md describes its protocol.
import cli
import error
import net
import system
import tasks
import server/listener
import server/state_machine
import ./clock { ServerClock }
import ./engine { Engine }
import ./inbox { Waits }
import ./lifecycle
import ./pacer
import ./talk
import ./waiting { Lines }
import ./watcher

data Options is cli.Cli {
  listen: net.Address,  // where clients connect
  data: cli.File?,      // the folder that holds the queues (data by default)
}

fn serve(address: net.Address) {
  has_listened = listener.serve(
    address.host,
    address.port,
    talk.options,
    port => Console.line("listening on {address.line_with_port(port)}"),
    connection => talk.handle_connection(edit connection),
    talk.send_goodbye,
    background: () => { _ = tasks.all(watcher.run, pacer.run) },
  )
  if not has_listened { fail error.other("the server couldn't listen") }
}

// The exit code is 2 for a bad option, 3 if the data is in use, 4 if it's damaged, and 1 for any
// other failure.
fn main() {
  system.private_file_modes()  // so that this machine's other users can't read the messages
  options = cli.read<Options>("queue")
  folder: Path = options.data?.path() else "data"
  with Engine = state_machine.new() {
    lifecycle.run(folder, () => {
      with ServerClock = lifecycle.start_clock(), Lines = waiting.new(), Waits = inbox.new() {
        serve(options.listen)
      }
    })
  }
}
