// The backups that each database has.
import server/store
import ./piece { Name, Piece }
import ./rejection { Rejection }

const max_pieces_per_database = 50_000
const max_pieces = 1_000_000

pub data Entry { piece: Piece, is_damaged: Bool = false }

// A key is a database and a piece's name.
pub type Catalog { entries: store.Table<(Name, Name), Entry> = store.Table(max_rows: max_pieces) }

pub Catalog is store.Tables

pub fn Catalog.new() -> Catalog { Catalog {} }

pub fn Catalog.add(edit self, database: Name, piece: Piece) {
  if @entries.has((database, piece.name)) { fail Rejection.name_taken(piece.name) }
  if piece.kind is :partial(base) { check_base(piece, @entry(database, base).piece) }
  if @entries.size() >= max_pieces or @entries.count_under(database) >= max_pieces_per_database {
    fail Rejection.catalog_full
  }

  @entries.insert((database, piece.name), Entry { piece })
}

fn Catalog.entry(self, database: Name, name: Name) -> Entry {
  @entries.get((database, name)) else fail Rejection.no_piece(name)
}

fn check_base(partial: Piece, base: Piece) {
  if base.kind is not :full or base.last > partial.last or base.as_of > partial.as_of {
    fail Rejection.bad_base(base.name)
  }
}
