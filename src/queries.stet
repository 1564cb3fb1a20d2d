// The requests that only read.
import ./piece { Name }
import ./protocol { Query }
import ./reply { Reply }
import ./state { State }
import ./wording

const page_size = 100

pub fn run(state: State, query: Query) -> Reply {
  claim if query is :status(database) and state.restore_row(database) is some(restore) {
    succeeds and result == wording.show_restore(database, restore)
  }

  match query {
    :databases(after) => list_databases(state, after)
    :list(database, after) => list_pieces(state, database, after)
    :status(database) => wording.show_restore(database, state.restore_of(database))
  }
}

fn list_databases(state: State, after: Name?) -> Reply {
  names = state.catalog.databases_after(after, page_size + 1)
  page(names, "DATABASES", name => name, name => show_database(state, name))
}

fn show_database(state: State, name: Name) -> Text {
  line = "{name}: {state.catalog.count(name).with_noun("piece", "pieces")}"
  if state.is_restoring(name) { "{line}, being restored" } else { line }
}

fn list_pieces(state: State, database: Name, after: Name?) -> Reply {
  entries = state.catalog.entries_after(database, after, page_size + 1)
  page(entries, "LIST {database}", entry => entry.piece.name, wording.show_entry)
}

// `items` has one more than fits if there's another page.
fn page<T>(items: [T], request: Str, name_of: fn(T) -> Text, show: fn(T) -> Text) -> Reply {
  Reply {
    details: items.first_items(page_size).map(item => show(item)),
    summary: if items.size > page_size {
      "more: For the next page, send {request} {name_of(items[page_size - 1])}"
    } else {
      "listed: That's all."
    },
  }
}
