// Understands a line that the player has typed.
import ./cat_words { spot_label }
import ./days { NapCount, naps_in_a_day, time_of_nap }
import ./house { Spot, Thing, Who, hour }
import ./page { o_clock }

pub type Command =
  | sleep(Spot)  // It may be out of reach.
  | what_if(first: NapCount)
  | look
  | listen
  | again
  | help
  | quit
  | unclear

const filler: List<Text> = ["sleep", "lie", "sit", "nap", "go", "to", "on", "in", "the", "s"]

// `menu` is the spots that were offered, in order, and `current` is where the cat is.
pub fn parse(line: Str, menu: [Spot], current: Spot) -> Command {
  words = words_of(line)
  if words is ["what", "if" | "would", ..] { return what_if(words) }
  match words.join(" ") {
    "" | "look" | "l" => :look
    "listen" | "plans" => :listen
    "stay" | "stay put" | "wait" | "z" => :sleep(current)
    "again" | "restart" => :again
    "help" | "h" => :help
    "quit" | "q" | "exit" => :quit
    else => :sleep(spot_named(words, menu) else return :unclear)
  }
}

// The question may name an hour, as in "what if from 2", "2pm" or "14:00".
fn what_if(words: [Text]) -> Command {
  word = words.first_where(word => word[0].is_digit()) else return :what_if(0)
  named = word.trim_suffix("am").trim_suffix("pm").trim_suffix(":00").to_int() else return :unclear
  :what_if(nap_at(named) else return :unclear)
}

fn nap_at(named: Int) -> NapCount? {
  // The naps begin on the hours from eight to five, by either clock.
  claim match named {
    1..=5 => result == named + 4
    8..=17 => result == named - 8
    else => result is none
  }

  for nap in 0..naps_in_a_day {
    time = time_of_nap(nap)
    if named == o_clock(time) or named == time / hour { return nap }
  }

  none
}

// Splits at spaces and punctuation. A minus sign stays, so that -1 isn't taken for 1.
fn words_of(text: Str) -> List<Text> {
  plain = text.replace("’", "'").lower_ascii()
  plain.split_in(ascii_set(" \t\r.,!?'\"")).filter(word => word != "").map(word => copy word)
}

fn spot_named(typed: [Text], menu: [Spot]) -> Spot? {
  words: List<Text> = typed
    .filter(word => not filler.has(word))
    .map(word => if word is "lap" | "knee" { "knees" } else { word })

  if words.is_empty() { return none }
  if words is [word] and word.to_int() is some(number) {
    return if 1 <= number <= menu.size { menu[number - 1] } else { none }
  }

  // "knees" is enough if only one pair is on offer.
  only_match(words, menu) else only_match(words, every_spot())
}

fn only_match(words: [Text], spots: [Spot]) -> Spot? {
  matches = spots.filter(spot => words.all(word => words_of(spot_label(spot)).has(word)))
  if matches is [spot] { spot } else { none }
}

fn every_spot() -> List<Spot> {
  Thing.all.map(thing => Spot.on(thing)) + Who.all.map(who => Spot.knees(who)) + [Spot.basket]
}
