// Text for the terminal: whole lines, wrapped to fit.
import unicode/wrapping
import ./house { Time, hour }

pub const width = 78
pub const margin = "       "  // As wide as a time and the space after it.

pub type Page { pub readonly lines: List<Text> = [] }

pub fn Page.new() -> Page { Page {} }

fn Page.add(edit self, label: Str, indent: Size, text: Str) {
  rows = wrapping.at_spaces(text, F64(width - indent), word => F64(word.char_count()))
  for at, row in rows {
    @lines.push(if at == 0 { "{label}{row}" } else { " ".repeat(indent) + row })
  }
}

// Adds the text after a label. Its later rows are set in a little, to show where each entry starts.
pub fn Page.hang(edit self, label: Str, text: Str) { @add(label, label.size + 2, text) }

// Adds entries with the time in the margin of the first.
pub fn Page.timed(edit self, time: Time, entries: [Text]) {
  for at, entry in entries {
    @hang(if at == 0 { "{clock_text(time).pad_start(5)}  " } else { margin }, entry)
  }
}

pub fn Page.row(edit self, cells: [Text], column_width: Size = 24) {
  @lines.push(("  " + cells.map(cell => cell.pad_end(column_width)).join("")).trim_end())
}

// Leaves one blank line.
pub fn Page.gap(edit self) {
  if @lines.last() != "" { @lines.push("") }
}

pub fn Page.paragraph(edit self, text: Str) {
  @gap()
  @add("", 0, text)
}

// All that the page says, as if it had never been wrapped.
pub fn Page.prose(self) -> Text { @lines.join(" ").words().list().join(" ") }

// The hour on the face of the clock.
pub fn o_clock(time: Time) -> Int { (time / hour + 11) % 12 + 1 }

pub fn clock_text(time: Time) -> Text { "{o_clock(time)}:{(time % hour).zero_pad(2)}" }

pub fn capitalized(text: Str) -> Text { text[..1].upper_ascii() + text[1..] }

// "a", "a and b", or "a, b and c".
pub fn listed(items: [Text], conjunction: Str = "and") -> Text {
  last = items.last() else return ""
  if items.size == 1 { last } else { "{items[..items.size - 1].join(", ")} {conjunction} {last}" }
}

expect clock_text(8 * hour) == "8:00" and clock_text(12 * hour + 30) == "12:30"
expect clock_text(13 * hour) == "1:00"
expect listed(["a"]) == "a" and listed(["a", "b", "c"]) == "a, b and c"
expect listed(["a", "b", "c"], conjunction: "or") == "a, b or c"

test "long text wraps under itself, and not under its label" {
  var page = Page.new()
  page.hang("8:00  ", "purr ".repeat(15))
  expect page.lines == ["8:00  " + "purr ".repeat(13) + "purr", "        purr"]
}
