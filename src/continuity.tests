// Checks that what the player is told agrees with what came earlier in the same day.
import ./cat_words { settling_line }
import ./comparison
import ./days { Day }
import ./evening
import ./example_days { picked_day }
import ./forecast
import ./house { Room, Who }
import ./page { Page, clock_text }
import ./reader { Entry, entries }
import ./talks { Talk }
import ./telling { doing_in, latest_hour_page }
import ./walk { each_route, each_move }

test "the cat is told of as settling just when it has moved" {
  set_time_limit(120s)
  each_move(day => {
    prose = latest_hour_page(day).prose()
    earlier = day.naps.get(day.naps.size - 2) else :basket
    expect prose.starts_with(settling_line(day.cat())) == (day.cat() != earlier)
  })
}

fn is_a_return(line: Str, room: Room) -> Bool {
  ["returns to", "back to", "back in", "back on"].any(verb => line.contains("{verb} {room.label}"))
}

test "nobody goes back to a room that they haven't been in" {
  set_time_limit(120s)
  who = each(Who.all)
  each_route(who, day => {
    lived = day.scenes()
    for at in lived.size - 2..lived.size {
      line = doing_in(lived[at], who) else continue
      if lived[at].after.person(who).place is :room(room) and is_a_return(line, room) {
        expect lived[..at].any(scene => scene.after.who_is_in(room).has(who))
      }
    }
  })
}

// Visits each errand's line, along with all that this person has been told of as doing before it.
fn each_doing(who: Who, visit: fn(Str, Str)) {
  each_route(who, day => {
    var earlier = ""
    for at, scene in day.scenes() {
      line = doing_in(scene, who) else continue
      if at / 2 == day.naps.size - 1 { visit(line, earlier) }
      earlier.add("{line} ")
    }
  })
}

// Words that take something for granted, and the words that can make it so.
const premises: List<(Who, Str, List<Str>)> = [
  (:ruth, "envelope", ["address onto an envelope", "addresses a clean envelope"]),
  (:ruth, " post", ["address onto an envelope", "addresses a clean envelope"]),
  (:martin, "in a mackintosh", ["look for his old mackintosh"]),
  (:martin, "lets himself in", ["leaves for the office"]),
  (:nell, "carries the cello", ["Nell plays", "polishes the cello", "for the cello"]),
  (:albert, "in his best suit", ["gets his best suit out", "puts on his best suit"]),
]

test "no errand takes for granted something that was never done" {
  set_time_limit(120s)
  who = each(Who.all)
  theirs = premises.filter(premise => premise.0 == who)
  var met = Set<Text>(), unfounded = Set<Text>()
  each_doing(who, (line, earlier) => {
    for (_, phrase, deeds) in theirs {
      if not line.contains(phrase) { continue }
      met.add(phrase)
      if not deeds.any(deed => earlier.contains(deed) or line.contains(deed)) {
        unfounded.add(line)
      }
    }
  })

  expect unfounded.keys() == []
  expect met.size == theirs.size
}

// Words that put an end to something, and words that can't be true afterward.
const endings: List<(Who, Str, List<Str>)> = [
  (:ruth, " post", ["envelope", " post"]),
  (:martin, "changes into his cardigan", ["shirtsleeves", "changes into"]),
  (:nell, "accepts his offer", ["the cello", "Nell plays"]),
  (:nell, "takes down", ["poster"]),
  (:albert, "and then everything else", ["packed", "through the suitcase", "of the suitcase"]),
]

test "no errand relies on something that an earlier one has put an end to" {
  set_time_limit(120s)
  who = each(Who.all)
  theirs = endings.filter(ending => ending.0 == who)
  var met = Set<Text>(), stale = Set<Text>()
  each_doing(who, (line, earlier) => {
    for (_, deed, phrases) in theirs {
      if not earlier.contains(deed) { continue }
      met.add(deed)
      if phrases.any(phrase => line.contains(phrase)) { stale.add(line) }
    }
  })

  expect stale.keys() == []
  expect met.size == theirs.size
}

// Words that show a secret being kept or a sacrifice being made, and the talk that ends it.
const pretences: List<(Talk, List<Str>)> = [
  (:job, ["for the office", "come home", "coming home", "as quietly", "very low", "five office"]),
  (:offer, ["can't be spared"]),
  (:park, ["weeks of groceries", "takes down", "one last time", "accepts his offer"]),
  (:edie, ["won't hear"]),
  (:burden, ["fully packed", "takes the room"]),
]

test "nobody keeps up a pretence, or plans to, after the talk that ends it" {
  set_time_limit(120s)
  each_move(day => {
    lived = day.scenes()
    var plans = Page.new()
    if not day.is_over() { forecast.tell_plans(edit plans, day) }
    expect stale_pretences(latest_hour_page(day), lived[lived.size - 2].said_before()) == []
    expect stale_pretences(plans, day.household().said) == []
  })
}

fn stale_pretences(page: Page, said: [Talk]) -> List<Str> {
  prose = page.prose()
  pretences
    .filter(((talk, _)) => said.has(talk))
    .flat_map(((_, phrases)) => phrases.filter(phrase => prose.contains(phrase)))
}

// What the evening or the report's "As it was" may say, and what has to have been told for it.
const grounds: List<(Str, Str)> = [
  ("You are given the skin", "goes out for fish"),
  ("Somebody else will count the limpets", "can't be spared"),
  ("Ruth's letter no", "can't be spared"),
  ("Ruth is going to Skerra", "YES"),
  ("hidden nine hundred pounds", "accepts his offer"),
  ("Nell's cello sold", "accepts his offer"),
  ("Nell has a new A string", "fit a new A string"),
  ("Albert has signed", "takes the room"),
  ("Albert's suitcase leaving", "takes the room"),
  ("Albert's suitcase unpacked", "and then everything else"),
]

test "the day is summed up only by things that were done in it" {
  set_time_limit(120s)
  each_move(day => {
    if not day.is_over() { return }
    var page = Page.new()
    evening.tell_evening(edit page, day)
    comparison.tell_what_if(edit page, day, 0)
    summary = page.prose()
    done = day.scenes().flat_map(scene => Who.all.filter_map(who => doing_in(scene, who))).join(" ")

    expect grounds.filter(((said, ground)) => summary.contains(said) and not done.contains(ground))
      == []
  })
}

// Words from the line for two people who are alone with no conversation to have.
fn small_talk_cue(a: Who, b: Who, said: [Talk]) -> Str {
  match (a, b) {
    (:ruth, :martin) => if said.has(:job) { "bumps his head" } else { "how things are" }
    (:ruth, :albert) => if said.has(:burden) { "picks a thread" } else { "looks like rain" }
    (:ruth, :nell) => "limpets have faces"
    (:martin, :nell) => "leans on Martin"
    (:martin, :albert) => "side by side"
    (:nell, :albert) => "hums a bar"
    else => panic("a room's people are listed in order")
  }
}

// Each cue that comes up in this day, with the first time that it does.
fn small_talk_due(day: Day) -> Map<Text, Text> {
  lived = day.scenes()
  var due = Map<Text, Text>()
  for at, scene in lived {
    for room in Room.all {
      [a, b] = scene.after.who_is_in(room) else continue
      if at > 0 and lived[at - 1].after.who_is_in(room) == [a, b] { continue }
      if scene.talks.any(talk => talk.involves(a)) { continue }
      cue = small_talk_cue(a, b, scene.after.said)
      if not due.has(cue) { due[cue] = clock_text(scene.time) }
    }
  }

  due
}

// Albert has two chances to call at Fairlawns, and may find the cat on his boots at both.
const recurring: List<Str> = [
  "The weather is gone into.",
  "So do you.",
  "Nobody leaves.",
  "Albert means to call at Fairlawns, and",
]

// All that the day's pages tell, leaving out the conversations and the lines that may recur.
fn told_in(day: Day) -> List<Entry> {
  var told = List<Entry>()
  for count in 1..=day.naps.size { told.extend(entries(latest_hour_page(day.as_of(count)))) }
  told.filter(entry => {
    not entry.is_set_apart and not recurring.any(phrase => entry.text.contains(phrase))
  })
}

fn expect_each_line_once(day: Day) {
  told = told_in(day)
  lines = told.map(entry => entry.text)
  expect lines.filter(line => lines.count(other => other == line) > 1) == []
  for cue, clock in small_talk_due(day) {
    expect told.filter(entry => entry.text.contains(cue)).map(entry => entry.clock) == [clock]
  }
}

test "small talk is told when it first comes up, and nothing is told twice" (picks: [u8; 10]) {
  expect_each_line_once(picked_day(picks))
}

test "nothing is told twice on the way to any supper" {
  set_time_limit(120s)
  each_move(day => if day.is_over() { expect_each_line_once(day) })
}
