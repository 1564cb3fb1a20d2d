// The backups that each database has.
import server/store
import ./piece { Name, Piece, Transaction }
import ./rejection { Rejection }

const max_pieces_per_database = 50_000
const max_pieces = 1_000_000

pub data Entry { piece: Piece, is_damaged: Bool = false }

// A database, and a piece's name.
type EntryKey = (Name, Name)

data Indexes {
  position: store.Index<(Name, Transaction, Moment, Name)>,
  base: store.Index<EntryKey>,
}

Indexes is store.Indexes<EntryKey, Entry> {
  fn add_keys(edit self, key: EntryKey, entry: Entry) {
    (database, name) = key
    @position.add((database, entry.piece.last, entry.piece.as_of, name))
    if entry.piece.kind is :partial(base) { @base.add((database, base)) }
  }
}

pub type Catalog {
  entries: store.Table<EntryKey, Entry, store.InMemory, Indexes> =
    store.Table(max_rows: max_pieces),
}

pub Catalog is store.Tables

pub fn Catalog.new() -> Catalog { Catalog {} }

// ## Reading

pub fn Catalog.count(self, database: Name) -> Int { @entries.count_under(database) }

fn Catalog.entry(self, database: Name, name: Name) -> Entry {
  @entries.get((database, name)) else fail Rejection.no_piece(name)
}

pub fn Catalog.entries_of(self, database: Name) -> List<Entry> {
  @entries_after(database, none, max_pieces_per_database)
}

// Returns the entries in the order of their last transactions.
pub fn Catalog.entries_after(self, database: Name, after: Name?, limit: Int) -> List<Entry> {
  if @count(database) == 0 { fail Rejection.no_database(database) }
  walk = @entries.all_by(it => it.position).under(database)
  name = after else return walk.limit(limit).values()
  piece = @entry(database, name).piece
  walk.after((database, piece.last, piece.as_of, name)).limit(limit).values()
}

pub fn Catalog.databases_after(self, after: Name?, limit: Int) -> List<Name> {
  var names = List<Name>(), previous = after
  while names.size < limit {
    [(name, _)] = @entries.all().after(previous).limit(1).keys() else break
    names.push(name)
    previous = name
  }

  names
}

// ## Changing

pub fn Catalog.add(edit self, database: Name, piece: Piece) {
  if @entries.has((database, piece.name)) { fail Rejection.name_taken(piece.name) }
  if piece.kind is :partial(base) { check_base(piece, @entry(database, base).piece) }
  @check_history(database, piece)
  if @entries.size() >= max_pieces or @count(database) >= max_pieces_per_database {
    fail Rejection.catalog_full
  }

  @entries.insert((database, piece.name), Entry { piece })
}

// A base outlives its partials, or another full backup could take its name and inherit them.
pub fn Catalog.forget(edit self, database: Name, name: Name) {
  if not @entries.has((database, name)) { fail Rejection.no_piece(name) }
  if @entries.count_by(it => it.base, (database, name)) > 0 { fail Rejection.has_partials(name) }
  @entries.remove((database, name))
}

pub fn Catalog.set_damaged(edit self, database: Name, name: Name, is_damaged: Bool) {
  @entries.put((database, name), Entry { ..@entry(database, name), is_damaged })
}

fn check_base(partial: Piece, base: Piece) {
  if base.kind is not :full or base.last > partial.last or base.as_of > partial.as_of {
    fail Rejection.bad_base(base.name)
  }
}

// Later transactions can't have an earlier time. A piece that says so has a wrong date or belongs
// to another history, and could carry a restore past its moment. The catalog is in order already,
// so it's enough to compare the piece with its neighbors.
fn Catalog.check_history(self, database: Name, piece: Piece) {
  position = (database, piece.last)
  earlier = @entries.all_by(it => it.position).under(database).before(position).reversed()
  for entry in earlier.limit(1).values() {
    if entry.piece.as_of > piece.as_of { fail Rejection.contradicts(entry.piece.name) }
  }

  later = @entries.all_by(it => it.position).under(database).after(position)
  for entry in later.limit(1).values() {
    if entry.piece.as_of < piece.as_of { fail Rejection.contradicts(entry.piece.name) }
  }
}
