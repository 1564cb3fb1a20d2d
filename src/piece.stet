// One backup, as the catalog describes it. Each range is part of a type, so it's checked where a
// value comes in, from a client or from the disk.

// The name of a database or of a piece.
pub type Name = Text where is_name(it)

fn is_name(text: Str) -> Bool {
  1 <= text.size <= 128 and text.bytes.all(c => c is '!'..='~')
}

// Transactions are numbered from 1, so 0 stands for a database that has had none.
pub type Transaction = Int where 0 <= it

pub type LoadTime = Duration where 0s <= it <= 720h

pub type Kind = full | partial(base: Name) | log(first: Transaction)

// Once all of a piece is loaded, the database is as it was at `as_of`, when its latest transaction
// was `last`.
pub data Piece { name: Name, kind: Kind, last: Transaction, as_of: Moment, load_time: LoadTime }
  where if kind is :log(first) { 1 <= first <= last } else { true }
