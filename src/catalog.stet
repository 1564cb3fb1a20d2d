// The backups that each database has.
import server/store
import ./chain { passes, Target }
import ./piece { Name, Piece, Transaction }
import ./rejection { Rejection }

const max_pieces_per_database = 50_000
const max_pieces = 1_000_000

pub data Entry { piece: Piece, is_damaged: Bool = false }

// A database, and a piece's name.
type EntryKey = (Name, Name)

data Indexes {
  position: store.Index<(Name, Transaction, Moment, Name)>,
  base: store.Index<EntryKey>,
}

Indexes is store.Indexes<EntryKey, Entry> {
  fn add_keys(edit self, key: EntryKey, entry: Entry) {
    (database, name) = key
    @position.add((database, entry.piece.last, entry.piece.as_of, name))
    if entry.piece.kind is :partial(base) { @base.add((database, base)) }
  }
}

pub type Catalog {
  entries: store.Table<EntryKey, Entry, store.InMemory, Indexes> =
    store.Table(max_rows: max_pieces),
}

pub Catalog is store.Tables

pub fn Catalog.new() -> Catalog { Catalog {} }

// ## Rules, which `State.rules` proves of every change

pub spec fn Catalog.is_valid(self) -> Bool {
  @is_filed_by_name() and @is_in_time_order() and @has_every_base()
}

spec fn Catalog.is_filed_by_name(self) -> Bool {
  every key: EntryKey {
    if @entries.row(key) is some(entry) { entry.piece.name == key.1 }
  }
}

// Later transactions never have an earlier time.
spec fn Catalog.is_in_time_order(self) -> Bool {
  every one: EntryKey, other: EntryKey {
    if one.0 == other.0 and @entries.row(one) is some(a) and @entries.row(other) is some(b) {
      times_agree(a.piece, b.piece)
    }
  }
}

spec fn times_agree(a: Piece, b: Piece) -> Bool {
  (a.last >= b.last or a.as_of <= b.as_of) and (a.last <= b.last or a.as_of >= b.as_of)
}

// What a search relies on in one database's entries.
pub spec fn is_one_history(entries: [Entry]) -> Bool {
  every a in entries {
    every b in entries {
      times_agree(a.piece, b.piece) and (a.piece.name != b.piece.name or a == b)
    }
  }
}

// Each partial backup's base is in the catalog, and is a full backup from no later than it.
spec fn Catalog.has_every_base(self) -> Bool {
  every key: EntryKey {
    if @entries.row(key) is some(entry) and entry.piece.kind is :partial(name) {
      @entries.row((key.0, name)) is some(base)
        and base.piece.kind is :full
        and base.piece.last <= entry.piece.last
        and base.piece.as_of <= entry.piece.as_of
    }
  }
}

// Whether a change left each piece that it kept as it was, apart from the mark of damage. Otherwise
// a base could be swapped for another full backup of the same name.
pub fn Catalog.keeps_pieces_of(self, before: Catalog) -> Bool {
  @entries.all_changes(
    before.entries,
    (_, was, now) => was is none or now is none or was?.piece == now?.piece,
  )
}

// ## Reading

pub spec fn Catalog.row(self, database: Name, name: Name) -> Entry? {
  @entries.row((database, name))
}

pub spec fn Catalog.is_damaged(self, database: Name, name: Name) -> Bool {
  @row(database, name)?.is_damaged == true
}

// This very piece is in the catalog, and isn't marked as damaged.
pub spec fn Catalog.can_read(self, database: Name, piece: Piece) -> Bool {
  @row(database, piece.name) is some(entry) and entry.piece == piece and not entry.is_damaged
}

pub fn Catalog.count(self, database: Name) -> Int { @entries.count_under(database) }

pub fn Catalog.find_piece(self, database: Name, name: Name) -> Piece? {
  @entries.get((database, name))?.piece
}

// Whether this very piece is in the catalog, and not just one with its name.
pub fn Catalog.has(self, database: Name, piece: Piece) -> Bool {
  @find_piece(database, piece.name) == piece
}

pub fn Catalog.entry(self, database: Name, name: Name) -> Entry {
  @entries.get((database, name)) else fail Rejection.no_piece(name)
}

pub fn Catalog.entries_of(self, database: Name) -> List<Entry> {
  claim fails == (@count(database) == 0)
  claim if succeeds and @is_valid() {
    @is_listed_in(database, result) and is_one_history(result)
  } by {
    prove every entry in result {
      any key: EntryKey { key.0 == database and @entries.row(key) == entry }
    }

    prove every key: EntryKey {
      if key.0 == database and @entries.row(key) is some(entry) { result.has(entry) }
    }
  }

  if @count(database) == 0 { fail Rejection.no_database(database) }
  @entries.all_by(it => it.position).under(database).values()
}

// The list has all of a database's entries, and no others.
pub spec fn Catalog.is_listed_in(self, database: Name, entries: [Entry]) -> Bool {
  every entry in entries { @row(database, entry.piece.name) == entry } and every name: Name {
    if @row(database, name) is some(entry) { entries.has(entry) }
  }
}

// Returns the entries in the order of their last transactions.
pub fn Catalog.entries_after(self, database: Name, after: Name?, limit: Int) -> List<Entry> {
  if @count(database) == 0 { fail Rejection.no_database(database) }
  walk = @entries.all_by(it => it.position).under(database)
  name = after else return walk.limit(limit).values()
  piece = @entry(database, name).piece
  walk.after((database, piece.last, piece.as_of, name)).limit(limit).values()
}

pub fn Catalog.databases_after(self, after: Name?, limit: Int) -> List<Name> {
  var names = List<Name>(), previous = after
  while names.size < limit {
    [(name, _)] = @entries.all().after(previous).limit(1).keys() else break
    names.push(name)
    previous = name
  }

  names
}

// ## Changing

pub fn Catalog.add(edit self, database: Name, piece: Piece) {
  claim if (old self).is_valid() { @is_valid() }

  if @entries.has((database, piece.name)) { fail Rejection.name_taken(piece.name) }
  if piece.kind is :partial(base) { check_base(piece, @entry(database, base).piece) }
  @check_history(database, piece)
  if @entries.size() >= max_pieces or @count(database) >= max_pieces_per_database {
    fail Rejection.catalog_full
  }

  @entries.insert((database, piece.name), Entry { piece })
}

// A base outlives its partials, or another full backup could take its name and inherit them.
pub fn Catalog.forget(edit self, database: Name, name: Name) {
  claim if (old self).is_valid() { @is_valid() }

  if not @entries.has((database, name)) { fail Rejection.no_piece(name) }
  if @entries.count_by(it => it.base, (database, name)) > 0 { fail Rejection.has_partials(name) }
  @entries.remove((database, name))
}

// Forgets every piece that ends by the moment, apart from the bases of the partial backups that
// don't. Returns the names of those bases, oldest first.
pub fn Catalog.forget_through(edit self, database: Name, moment: Target) -> List<Name> {
  claim if (old self).is_valid() { @is_valid() }
  claim if succeeds and (old self).is_valid() { @is_left_from(old self, database, moment) }
  claim every key: EntryKey {
    @entries.row(key) == (old self).entries.row(key)
      or (key.0 == database and @entries.row(key) is none)
  }

  claim fails == ((old self).count(database) == 0)

  expired = @entries_of(database).filter(entry => not passes(entry.piece, moment))
  gone = expired.filter(entry => not @is_lasting_base(database, entry.piece, moment))
  prove if @is_valid() {
    every entry in gone { @is_due(database, entry.piece.name, moment) }
  }

  prove if @is_valid() {
    every name: Name {
      if @is_due(database, name, moment) {
        any entry in gone { entry.piece.name == name }
      }
    }
  }

  for at, entry in gone {
    invariant every key: EntryKey {
      is_gone = key.0 == database and any done in gone[..at] { done.piece.name == key.1 }
      @entries.row(key) == if is_gone { none } else { (old self).entries.row(key) }
    }

    @entries.remove((database, entry.piece.name))
  }

  prove if (old self).is_valid() { @is_left_from(old self, database, moment) }
  expired.map(entry => entry.piece.name).filter(name => @entries.has((database, name)))
}

// Whether `forget_through` would take this very piece.
pub fn Catalog.would_forget(self, database: Name, piece: Piece, moment: Target) -> Bool {
  claim if @is_valid() {
    result == (@row(database, piece.name)?.piece == piece and @is_due(database, piece.name, moment))
  }

  not passes(piece, moment)
    and @has(database, piece)
    and not @is_lasting_base(database, piece, moment)
}

fn Catalog.is_lasting_base(self, database: Name, piece: Piece, moment: Target) -> Bool {
  claim if @is_valid() and @has(database, piece) {
    result == @has_later_partial(database, piece.name, moment)
  }

  if piece.kind is not :full { return false }
  partials = @entries.all_with_key(it => it.base, (database, piece.name)).values()
  partials.any(partial => passes(partial.piece, moment))
}

pub spec fn expires_by(piece: Piece, moment: Target) -> Bool {
  match moment {
    :transaction(number) => piece.last <= number
    :time(time) => piece.as_of <= time
  }
}

// A partial backup that ends after the moment names this base.
pub spec fn Catalog.has_later_partial(self, database: Name, base: Name, moment: Target) -> Bool {
  any name: Name {
    @row(database, name) is some(entry)
      and entry.piece.kind == :partial(base)
      and not expires_by(entry.piece, moment)
  }
}

// The piece of that name ends by the moment, and no later partial backup needs it.
pub spec fn Catalog.is_due(self, database: Name, name: Name, moment: Target) -> Bool {
  @row(database, name) is some(entry)
    and expires_by(entry.piece, moment)
    and not @has_later_partial(database, name, moment)
}

// The database's pieces that were due are gone, and all else is as it was.
pub spec fn Catalog.is_left_from(self, before: Catalog, database: Name, moment: Target) -> Bool {
  every owner: Name, name: Name {
    if owner == database and before.is_due(owner, name, moment) {
      @row(owner, name) is none
    } else {
      @row(owner, name) == before.row(owner, name)
    }
  }
}

pub fn Catalog.set_damaged(edit self, database: Name, name: Name, is_damaged: Bool) {
  claim if (old self).is_valid() { @is_valid() }

  @entries.put((database, name), Entry { ..@entry(database, name), is_damaged })
}

fn check_base(partial: Piece, base: Piece) {
  if base.kind is not :full or base.last > partial.last or base.as_of > partial.as_of {
    fail Rejection.bad_base(base.name)
  }
}

// Later transactions can't have an earlier time. A piece that says so has a wrong date or belongs
// to another history, and could carry a restore past its moment. The catalog is in order already,
// so it's enough to compare the piece with its neighbors.
fn Catalog.check_history(self, database: Name, piece: Piece) {
  claim if succeeds and @is_in_time_order() {
    every key: EntryKey {
      if key.0 == database and @entries.row(key) is some(entry) { times_agree(entry.piece, piece) }
    }
  }

  (earlier, later) = @neighbors(database, piece)
  if earlier is some((owner, name))
      and not may_precede(owner, @entry(owner, name).piece, database, piece) {
    fail Rejection.contradicts(name)
  }

  if later is some((owner, name))
      and not may_precede(database, piece, owner, @entry(owner, name).piece) {
    fail Rejection.contradicts(name)
  }
}

// The catalog is in order by database, and then both by transaction and by time.
fn may_precede(database: Name, piece: Piece, next_database: Name, next: Piece) -> Bool {
  (database, piece.last) <= (next_database, next.last)
    and (database, piece.as_of) <= (next_database, next.as_of)
}

// The entries on each side of a new piece's position. They may be another database's.
fn Catalog.neighbors(self, database: Name, piece: Piece) -> (EntryKey?, EntryKey?) {
  claim every key: EntryKey {
    @entries.row(key) is none
      or (result.0 is some(earlier) and @are_in_order(key, earlier))
      or (result.1 is some(later) and @are_in_order(later, key))
  }

  position = (database, piece.last, piece.as_of, piece.name)
  before = @entries.all_by(it => it.position).reversed().before(position).limit(1).keys()
  after = @entries.all_by(it => it.position).from(position).limit(1).keys()
  (before.first(), after.first())
}

spec fn Catalog.are_in_order(self, one: EntryKey, other: EntryKey) -> Bool {
  @entries.row(one) is some(a)
    and @entries.row(other) is some(b)
    and (one.0, a.piece.last, a.piece.as_of, one.1)
      <= (other.0, b.piece.last, b.piece.as_of, other.1)
}
