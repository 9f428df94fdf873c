// Checks the answers to "what if" and "without" by playing the other day, using only what's typed
// and printed.
import ./cat_words { spot_label }
import ./example_days { menu_numbers, nap_hours, picked_day, whole_day }
import ./game { Game }
import ./page { Page }
import ./reader { Entry, entries }

// A finished game, what it told along the way, and what it said of the last hour and the evening.
data Played { game: Game, told: List<Entry>, ending: Text }

fn play(lines: [Text]) -> Played {
  var game = Game.new(), told = List<Entry>(), ending = ""
  for line in lines {
    page = game.respond(line)
    told.extend(entries(page))
    ending = page.prose()
  }

  expect game.day.is_over()
  Played { game, told, ending }
}

fn Played.doings_not_in(self, other: Played) -> List<Text> {
  @told
    .filter(
      entry => entry.people().size == 1 and not entry.is_obstacle() and not entry.is_set_apart
    )
    .filter(entry => not entry.has_speech())  // Small talk may name just its speaker.
    .filter(entry => not other.has_told(entry.text))
    .map(entry => "{entry.clock} {entry.text}")
}

// A conversation is known by its first words, which follow the line that says who's alone.
fn Played.talks_not_in(self, other: Played) -> List<Text> {
  var found = List<Text>()
  for at, entry in @told {
    if entry.text.cut_text(" are alone ") is (pair, some(_))
        and not other.has_told(@told[at + 1].text) {
      found.push("{entry.clock} {pair}")
    }
  }

  found
}

fn Played.has_told(self, text: Str) -> Bool { @told.any(entry => entry.text == text) }

// A row of the report's table, what the evening may say of it, and what the table should then say.
const verdicts: List<(Str, Str, Str)> = [
  ("Martin's job", "hasn't set his alarm", "owned up to"),
  ("Martin's job", "the office was busy", "pretended"),
  ("Ruth's letter", "Somebody else will count", "no"),
  ("Ruth's letter", "pillar box", "no, and regretted"),
  ("Ruth's letter", "a post tomorrow", "unanswered"),
  ("Ruth's letter", "put a stamp", "yes, tomorrow"),
  ("Ruth's letter", "is going to Skerra", "yes"),
  ("Nell's cello", "tea caddy", "sold"),
  ("Nell's cello", "in Harbottle's window", "sold, and regretted"),
  ("Nell's cello", "opens on Saturdays", "still for sale"),
  ("Nell's cello", "never left the house", "kept"),
  ("Nell's cello", "has a new A string", "kept"),
  ("Albert's suitcase", "leaving on Sunday", "leaving"),
  ("Albert's suitcase", "small print", "leaving, under protest"),
  ("Albert's suitcase", "is still packed", "still packed"),
  ("Albert's suitcase", "confiscated", "staying"),
  ("Albert's suitcase", "staying with the family", "staying"),
  ("Supper", "is fish pie", "fish pie"),
  ("Supper", "with the fish in it", "fish soup"),
  ("Supper", "is turnip pie", "turnip pie"),
  ("Supper", "is onion soup", "onion soup"),
]

fn Played.verdict(self, row: Str) -> Text {
  match row {
    "Conversations" => @word_before(" of the 7 conversations")
    "Hours of sun" => @word_before(" of the 10 hours of sun")
    else => verdicts
      .filter(known => known.0 == row and @ending.contains(known.1))
      .map(known => known.2)
      .join(" or ")
  }
}

fn Played.word_before(self, phrase: Str) -> Text {
  @ending.cut_text(phrase).0.words().last() else panic("the evening says something")
}

fn expected_table(ours: Played, theirs: Played) -> Text {
  rows = [
    "Martin's job", "Ruth's letter", "Nell's cello", "Albert's suitcase", "Conversations", "Supper",
    "Hours of sun",
  ]
  rows.map(row => "{row} {ours.verdict(row)} {theirs.verdict(row)}").join(" ")
}

fn expect_true_report(answer: Page, ours: Played, theirs: Played) {
  prose = answer.prose()
  lost = ours.talks_not_in(theirs)
  gained = theirs.talks_not_in(ours)
  is_as_sunny = ours.verdict("Hours of sun") == theirs.verdict("Hours of sun")
  sun = if is_as_sunny { "just as much" } else { "less" }
  expect entries(answer).map(entry => "{entry.clock} {entry.text.cut_text(", about ").0}")
    == theirs.doings_not_in(ours) + lost + gained
  expect lost.is_empty() or prose.contains("would never have happened: {lost[0]}")
  expect gained.is_empty() or prose.contains("would have happened, but for you: {gained[0]}")
  expect prose.contains(
    "As it was In the basket {expected_table(ours, theirs)} You would have had {sun} sun"
  )
}

fn expect_true_answers(lines: [Text]) {
  ours = play(lines)
  for naps_kept, o_clock in nap_hours {
    theirs = play(lines[..naps_kept] + List.filled(10 - naps_kept, "basket"))
    var game = copy ours.game
    answer = game.respond("what if {o_clock}")
    prose = answer.prose()
    span = if o_clock == 8 { "all day" } else { "from {o_clock}:00 on" }
    if theirs.game.day == ours.game.day {
      expect prose == "You did sleep in the basket {span}. This is what happened."
      continue
    }

    expect prose.starts_with("Suppose that you had slept in the basket {span}.")
    expect_true_report(answer, ours, theirs)
  }
}

test "what if, at any hour, tells what going to the basket then really does" (picks: [u8; 10]) {
  expect_true_answers(menu_numbers(picked_day(picks)))
}

test "what if tells the truth about the perfect day" {
  expect_true_answers(
    "coat newspaper recipe letter typewriter wireless jigsaw cardigan stay boots".words()
      .map(word => copy word)
  )
}

// What to type for the same day without this nap, going to the basket if a thing has been taken.
// It's none if a nap is refused for another reason, since that may only be for want of sun.
fn lines_without(ours: Played, number: Int) -> List<Text>? {
  var game = Game.new(), lines = List<Text>()
  for at, nap in ours.game.day.naps {
    var line: Text = if at == number { "basket" } else { spot_label(nap) }
    if game.respond(line).prose().starts_with("Somebody has got") {
      line = "basket"
      _ = game.respond(line)
    }

    if game.day.naps.size == at { return none }
    lines.push(line)
  }

  lines
}

fn expect_true_answers_without(lines: [Text]) {
  ours = play(lines)
  for number, o_clock in nap_hours {
    theirs = play(lines_without(ours, number) else continue)
    var game = copy ours.game
    answer = game.respond("without {o_clock}")
    prose = answer.prose()
    if theirs.game.day == ours.game.day {
      expect prose == "You did sleep in the basket at {o_clock}:00. This is what happened."
      continue
    }

    expect prose.starts_with("Suppose that you had spent just your {o_clock}:00 nap in the basket.")
    expect_true_report(answer, ours, theirs)
    (opening, rest) = prose.cut_text(" in the basket too.")
    for later in number + 1..10 {
      expect (rest is not none and opening.contains(" {nap_hours[later]}:00"))
        == (theirs.game.day.naps[later] != ours.game.day.naps[later])
    }
  }
}

test "without, at any hour, tells what really comes of the basket for that hour" (picks: [u8; 10]) {
  expect_true_answers_without(menu_numbers(picked_day(picks)))
}

test "without doesn't list small talk among the other doings" {
  day = whole_day([
    :on(:coat),
    :on(:bread_bin),
    :on(:bread_bin),
    :on(:typewriter),
    :on(:letter),
    :on(:music),
    :on(:music),
    :on(:laundry),
    :on(:laundry),
    :on(:coat),
  ])

  // Without the 1:00 nap, Albert makes small talk. It names Ruth only in quotes, and so could pass
  // for one of his errands.
  other = play(menu_numbers(day.without_nap(5)))
  expect other.told.any(entry => entry.text.contains("it looks like rain"))
  expect_true_answers_without(menu_numbers(day))
}
