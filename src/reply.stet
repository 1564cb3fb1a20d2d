// A reply is some indented lines of detail, and then one line that begins with OK or ERR. That line
// comes last so that what to do next is just above the technician's cursor.

pub data Reply { details: List<Text> = [], summary: Text }

pub fn Reply.new(summary: Str) -> Reply { Reply { summary } }

pub fn Reply.render(self) -> Text {
  var text = ""
  for line in @details { text.add("  {line}\n") }
  text + "OK {@summary}\n"
}
