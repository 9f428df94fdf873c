// Understands a line that the player has typed.
import ./cat_words { spot_label }
import ./days { NapCount, NapNumber }
import ./goals { Goal }
import ./house { Spot, every_spot }
import ./hours { nap_after_back, nap_after_what_if, nap_after_without, nap_in_basket_question }

pub type Command =
  | sleep(Spot)  // It may be out of reach.
  | what_if(first: NapCount)
  | without(NapNumber)
  | hint(Goal?)             // With no goal, it asks how they all stand.
  | back(first: NapCount?)  // The first nap to take back, or none for just the latest.
  | look
  | listen
  | again
  | help
  | quit
  | unclear

const filler: List<Text> = ["sleep", "lie", "sit", "nap", "go", "to", "on", "in", "the", "s"]

// `menu` is the spots that were offered, in order, and `current` is where the cat is.
pub fn parse(line: Str, menu: [Spot], current: Spot) -> Command {
  words = words_of(line)
  if words is ["what", "if" | "would", ..] { return what_if(words) }
  if words is ["without", ..] {
    return :without(nap_after_without(words[1..]) else return :unclear)
  }

  if words is ["hint", _, ..] {
    return :hint(goal_named(words[1..].join(" ")) else return :unclear)
  }

  if words is ["back", ..] { return back(words[1..]) }
  if words is ["go", "back", ..] { return back(words[2..]) }
  match words.join(" ") {
    "" | "look" | "l" => :look
    "listen" | "plans" => :listen
    "stay" | "stay put" | "wait" | "z" => :sleep(current)
    "hint" => :hint(none)
    "undo" => :back(none)
    "again" | "restart" => :again
    "help" | "h" => :help
    "quit" | "q" | "exit" => :quit
    else => :sleep(spot_named(words, menu) else return :unclear)
  }
}

// "Ruth's" has been split at its apostrophe.
table goal_named(words: Str) -> Goal? {
  "martin" or "job" or "martin s job"   => :job
  "ruth" or "letter" or "ruth s letter" => :letter
  "nell" or "cello" or "nell s cello"   => :cello
  "albert" or "suitcase" or "albert s suitcase" => :suitcase
  "all"                                 => :happy_ending
  else                                  => none
}

// Reads the whole question.
fn what_if(words: [Text]) -> Command {
  first = match words {
    _ if words.has("basket") => nap_in_basket_question(words)
    ["what", "if", ..] => nap_after_what_if(words[2..])
    ["what", "would", "have", "happened", ..] => nap_after_what_if(words[4..])
    else => none
  }

  :what_if(first else return :unclear)
}

// Reads the words after "back".
fn back(words: [Text]) -> Command {
  if words.is_empty() { return :back(none) }
  :back(nap_after_back(words) else return :unclear)
}

// Splits at spaces and punctuation. A minus sign stays, so that -1 isn't taken for 1.
fn words_of(text: Str) -> List<Text> {
  plain = text.replace("’", "'").lower_ascii()
  plain.split_in(ascii_set(" \t\r\n.,!?()'\"")).filter(word => word != "").map(word => copy word)
}

fn spot_named(typed: [Text], menu: [Spot]) -> Spot? {
  words: List<Text> = typed
    .filter(word => not filler.has(word))
    .map(word => if word is "lap" | "knee" { "knees" } else { word })

  if words.is_empty() { return none }
  if words is [word] and word.to_int() is some(number) {
    return if 1 <= number <= menu.size { menu[number - 1] } else { none }
  }

  // "knees" is enough if only one pair is on offer.
  only_match(words, menu) else only_match(words, every_spot)
}

fn only_match(words: [Text], spots: [Spot]) -> Spot? {
  matches = spots.filter(spot => words.all(word => words_of(spot_label(spot)).has(word)))
  if matches is [spot] { spot } else { none }
}
