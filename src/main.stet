// tap-notebook --port N [--data DIR]
//
// A tap dancer's notebook, kept through a dialogue of text lines. help.txt lists the commands.
import cli
import net
import system
import tasks
import server/listener
import server/saved_state
import ./notebook { database }
import ./talk

// The notebook is only edited by `notebook.change`, which discards a refused line's edits.
claim never uses saved_state.Database.change except [notebook.change]

data Options is cli.Cli {
  port: net.Port,   // where to listen, on this machine
  data: cli.File?,  // the folder that holds the notebook (data by default)
}

fn main() {
  system.private_file_modes()  // so that this machine's other users can't read what it saves
  options = cli.read<Options>("tap-notebook")
  folder: Path = options.data?.path() else "data"
  with saved_state.Store = database.open_in(folder, saved_state.Options {}) {
    database.upkeep().run(() => listen(options.port))
  }
}

// There's no sign-in, so only this machine may connect.
fn listen(port: net.Port) {
  has_listened = listener.serve(
    "127.0.0.1",
    port,
    talk.options,
    number => Console.line("listening on 127.0.0.1:{number}"),
    connection => talk.handle_connection(edit connection),
    talk.send_goodbye,
  )
  if not has_listened { tasks.quit(1) }
}
