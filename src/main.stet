// restore-guide --port N [--data DIR]
//
// A console that leads a technician through a database restore. README.md lists the commands.
import cli
import net
import system
import tasks
import server/listener
import server/saved_state
import ./state { saved }
import ./talk

data Options is cli.Cli {
  port: net.Port,   // where to listen, on this machine
  data: cli.File?,  // the folder for the catalog and the restores (data by default)
}

fn listen(port: net.Port) {
  has_listened = listener.serve(
    "127.0.0.1",
    port,
    talk.options,
    number => Console.line("listening on 127.0.0.1:{number}"),
    connection => talk.handle_connection(edit connection),
    talk.send_goodbye,
  )
  if not has_listened { tasks.quit(1) }
}

fn main() {
  system.private_file_modes()
  options = cli.read<Options>("restore-guide")
  folder: Path = options.data?.path() else "data"
  with saved_state.Store = saved.open_in(folder, saved_state.Options {}) {
    saved.upkeep().run(() => listen(options.port))
  }
}
