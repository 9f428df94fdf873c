// Understands a line that the player has typed.
import ./cat_words { spot_label }
import ./days { NapCount, NapNumber, naps_in_a_day, time_of_nap }
import ./goals { Goal }
import ./house { Spot, Thing, Who, hour }
import ./page { o_clock }

pub type Command =
  | sleep(Spot)  // It may be out of reach.
  | what_if(first: NapCount)
  | without(NapNumber)
  | hint(Goal?)             // With no goal, it asks how they all stand.
  | back(first: NapCount?)  // The first nap to take back, or none for just the latest.
  | look
  | listen
  | again
  | help
  | quit
  | unclear

const filler: List<Text> = ["sleep", "lie", "sit", "nap", "go", "to", "on", "in", "the", "s"]

// `menu` is the spots that were offered, in order, and `current` is where the cat is.
pub fn parse(line: Str, menu: [Spot], current: Spot) -> Command {
  words = words_of(line)
  if words is ["what", "if" | "would", ..] { return what_if(words) }
  if words is ["without", ..] {
    return :without(nap_named(time_in(words[1..])) else return :unclear)
  }

  if words is ["hint", _, ..] {
    return :hint(goal_named(words[1..].join(" ")) else return :unclear)
  }

  if words is ["back", ..] { return back(words[1..]) }
  if words is ["go", "back", ..] { return back(words[2..]) }
  match words.join(" ") {
    "" | "look" | "l" => :look
    "listen" | "plans" => :listen
    "stay" | "stay put" | "wait" | "z" => :sleep(current)
    "hint" => :hint(none)
    "undo" => :back(none)
    "again" | "restart" => :again
    "help" | "h" => :help
    "quit" | "q" | "exit" => :quit
    else => :sleep(spot_named(words, menu) else return :unclear)
  }
}

// "Ruth's" has been split at its apostrophe.
table goal_named(words: Str) -> Goal? {
  "martin" or "job" or "martin s job"   => :job
  "ruth" or "letter" or "ruth s letter" => :letter
  "nell" or "cello" or "nell s cello"   => :cello
  "albert" or "suitcase" or "albert s suitcase" => :suitcase
  "all"                                 => :happy_ending
  else                                  => none
}

// What a question about the basket may say besides its hour. "to", "for" and "one" are idle only in
// these phrases, since "up to 2", "for 2" and "from one" mean something.
const idle_phrases: List<Str> = [
  "to the", "to my", "to your", "to basket", "to sleep", "one had", "one d", "one slept", "o clock",
  "for the",
]

const idle_words: List<Text> = words_of("""
  what if would have happened happen i you we it cat had d was were been
  slept sleep napped nap lain lay stayed stay gone went go got spent curled up back
  in into the my your its basket instead just only all whole entire rest of day
  from at after since starting on onward onwards oclock
  """)

const hour_words: List<Text> =
  words_of("one two three four five six seven eight nine ten eleven twelve")

type Half = am | pm

const half_endings: List<(Str, Half)> = [
  ("am", :am),
  ("a m", :am),
  ("morning", :am),
  ("pm", :pm),
  ("p m", :pm),
  ("afternoon", :pm),
]

fn what_if(words: [Text]) -> Command {
  first = if words.has("basket") { basket_question(words) } else { bare_question(words) }
  :what_if(first else return :unclear)
}

// Reads a question that names the basket. All that isn't idle has to name an hour.
fn basket_question(words: [Text]) -> NapNumber? {
  var question = " {words.join(" ")} "
  for phrase in idle_phrases { question = question.replace(" {phrase} ", " ") }
  time = words_of(question).filter(word => not idle_words.has(word)).join(" ")
  if time == "" { return 0 }

  // Along with an hour, these may mean that one nap, and the answer is for the rest of the day.
  if words.any(word => word is "just" | "only" | "nap") { return none }
  nap_named(time)
}

// Reads a question that doesn't name the basket, and so may add nothing but an hour.
fn bare_question(words: [Text]) -> NapNumber? {
  var added = match words {
    ["what", "if", ..] => words[2..]
    ["what", "would", "have", "happened", ..] => words[4..]
    else => return none
  }

  if added.is_empty() { return 0 }
  if added is ["from" | "at", ..] { added = added[1..] }
  if added is [.., "on" | "onward" | "onwards"] { added = added[..added.size - 1] }
  if added is [.., "in" | "the"] { return none }  // An hour may contain these, but not end in one.
  nap_named(time_in(added))
}

// These may follow an hour, as in "two o'clock in the afternoon". The other idle words of "what if"
// aren't idle here, or "go back to the basket at two" would take naps back.
const idle_after_an_hour: List<Str> = ["o clock", "oclock", "in", "the"]

fn time_in(words: [Text]) -> Text {
  var time = "{words.join(" ")} "
  for phrase in idle_after_an_hour { time = time.replace(" {phrase} ", " ") }
  time.trim()
}

// Reads the words after "back".
fn back(words: [Text]) -> Command {
  if words.is_empty() { return :back(none) }
  :back(nap_named(time_in(words).trim_prefix("to ")) else return :unclear)
}

// Reads a time such as "two", "2pm" or "14:00".
fn nap_named(time: Str) -> NapNumber? {
  for (ending, half) in half_endings {
    if time.strip_suffix(ending) is some(rest) { return nap_at(try hour_named(rest.trim()), half) }
  }

  nap_at(try hour_named(time), none)
}

fn hour_named(text: Str) -> Int? {
  if text is "noon" | "12 noon" | "midday" { return 12 }
  if hour_words.find_where(word => word == text) is some(at) { return at + 1 }
  text.trim_suffix(":00").trim_suffix(" 00").to_int()  // "2.00" has been split at its point.
}

fn nap_at(named: Int, half: Half?) -> NapNumber? {
  // The naps begin on the hours from eight in the morning to five, by either clock.
  claim match named {
    8..=11 if half != :pm => result == named - 8
    12..=17 if half != :am => result == named - 8
    1..=5 if half != :am => result == named + 4
    else => result is none
  }

  for nap in 0..naps_in_a_day {
    time = time_of_nap(nap)
    wrong_half: Half = if time < 12 * hour { :pm } else { :am }
    if half != wrong_half and (named == o_clock(time) or named == time / hour) { return nap }
  }

  none
}

// Splits at spaces and punctuation. A minus sign stays, so that -1 isn't taken for 1.
fn words_of(text: Str) -> List<Text> {
  plain = text.replace("’", "'").lower_ascii()
  plain.split_in(ascii_set(" \t\r\n.,!?()'\"")).filter(word => word != "").map(word => copy word)
}

fn spot_named(typed: [Text], menu: [Spot]) -> Spot? {
  words: List<Text> = typed
    .filter(word => not filler.has(word))
    .map(word => if word is "lap" | "knee" { "knees" } else { word })

  if words.is_empty() { return none }
  if words is [word] and word.to_int() is some(number) {
    return if 1 <= number <= menu.size { menu[number - 1] } else { none }
  }

  // "knees" is enough if only one pair is on offer.
  only_match(words, menu) else only_match(words, every_spot())
}

fn only_match(words: [Text], spots: [Spot]) -> Spot? {
  matches = spots.filter(spot => words.all(word => words_of(spot_label(spot)).has(word)))
  if matches is [spot] { spot } else { none }
}

fn every_spot() -> List<Spot> {
  Thing.all.map(thing => Spot.on(thing)) + Who.all.map(who => Spot.knees(who)) + [Spot.basket]
}
