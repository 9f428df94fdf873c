// Reads a page back as a player would, knowing nothing of how it was written.
import ./house { Who }
import ./page { Page, margin }

// `is_set_apart` is for what comes after a blank line, as a conversation does.
pub data Entry { clock: Text, text: Text, is_set_apart: Bool }

// What's told under each time in the margin, with its rows joined up again.
pub fn entries(page: Page) -> List<Entry> {
  var found = List<Entry>(), clock = "", is_set_apart = false
  for line in page.lines {
    label = line.first_bytes(margin.size).trim()
    text = line.slice(margin.size, line.size) else ""
    if line == "" {
      is_set_apart = true
    } else if label.ends_with(":00") or label.ends_with(":30") {
      clock = label
      is_set_apart = false
      found.push(Entry { clock, text, is_set_apart })
    } else if label == "" and not text.starts_with(" ") {
      found.push(Entry { clock, text, is_set_apart })
    } else if label == "" and not text.starts_with("   ") {
      found[found.size - 1].text.add(" {text.trim()}")
    }
  }

  found
}

// The people that the narrator names, leaving out those who are only spoken of.
pub fn Entry.people(self) -> List<Who> {
  var narrated = ""
  for at, piece in @text.split('"').list() {
    if at % 2 == 0 { narrated.add(piece) }
  }

  Who.all.filter(who => narrated.contains(who.label))
}

pub fn Entry.has_speech(self) -> Bool {
  [" says", " asks", " tells", " whispers", " calls"].any(verb => @text.contains(verb))
}

pub fn Entry.is_obstacle(self) -> Bool {
  @text.contains(" means to ") or @text.ends_with("You are still there.")
}

test "entries are read back whole, and paragraphs and tables are passed over" {
  long = "purr ".repeat(20) + "purr"
  speech = "\"Tell Ruth,\" says Albert."
  var page = Page.new()
  page.paragraph("You sleep.")
  page.timed(13 * 60, [long, "Nell waits."])
  page.gap()
  page.hang(margin, speech)
  page.row(["", "As it was"])
  expect entries(page).map(entry => (entry.clock, entry.text, entry.is_set_apart))
    == [("1:00", long, false), ("1:00", "Nell waits.", false), ("1:00", speech, true)]
  expect entries(page).map(entry => (entry.people(), entry.has_speech()))
    == [([], false), ([:nell], false), ([:albert], true)]
}
