// How things are put to the technician.
import time
import ./catalog { Entry }
import ./piece { Piece }

fn show_time(moment: Moment) -> Text { "{time.Timestamp.of(moment)}" }

fn show_duration(length: Duration) -> Text {
  time.format_duration(length).replace("m0s", "m").replace("h0m", "h")
}

fn show_contents(piece: Piece) -> Text {
  match piece.kind {
    :full => "full backup through #{piece.last}"
    :partial(base) => "partial backup on {base} through #{piece.last}"
    :log(first) => "log of #{first} through #{piece.last}"
  }
}

pub fn show_entry(entry: Entry) -> Text {
  piece = entry.piece
  "{piece.name}: {show_contents(piece)}, as of {show_time(piece.as_of)}"
    + " ({show_duration(piece.load_time)}){if entry.is_damaged { " DAMAGED" } else { "" }}"
}
