// relay --listen HOST:PORT [--data DIR]
//
// Connects callers who share no language through live interpreters. README.md has the protocol.
import cli
import net
import system
import tasks
import server/listener
import server/saved_state
import server/saved_state_disk
import ./departures
import ./reading
import ./records { Records }
import ./state { database }
import ./talk

// There's no other way to read a record, so the claims in reading.stet cover every request.
claim never uses Records.page except [reading.look_up]
claim never uses Records.find except [reading.look_up]
claim never uses Records.wording except [reading.missed_lines]

data Options is cli.Cli {
  listen: net.Address,  // where callers and interpreters dial in
  data: cli.File?,      // the folder that holds the records of calls (data by default)
}

fn run_listener(address: net.Address) {
  has_listened = listener.serve(
    address.host,
    address.port,
    talk.options,
    port => Console.line("listening on {address.line_with_port(port)}"),
    connection => talk.handle_connection(edit connection),
    talk.send_goodbye,
    background: departures.expire_absences,
  )
  if not has_listened { tasks.quit(1) }
}

// The exit code is 2 for a bad option, 3 if the data is in use, 4 if it's damaged, and 1 for any
// other failure.
fn main() {
  system.private_file_modes()  // so that this machine's other users can't read the records
  options = cli.read<Options>("relay")
  folder: Path = options.data?.path() else "data"
  with saved_state.Store = saved_state_disk.open_in(database, folder) {
    database.upkeep().run(() => run_listener(options.listen))
  }
}
