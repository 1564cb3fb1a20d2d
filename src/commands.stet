// The requests that write. Each edits a draft of the State, which is discarded if it's refused.
import ./piece { Name }
import ./protocol { Command }
import ./reply { Reply }
import ./state { State }

pub fn run(edit state: State, database: Name, command: Command) -> Reply {
  match command {
    :add(piece) => {
      state.catalog.add(database, piece)
      Reply("added: {piece.name}")
    }
  }
}
