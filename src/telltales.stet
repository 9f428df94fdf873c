// How a reader can tell from a sentence that one of the things is in use. This knows nothing of the
// errands, so that what they're said to need can be checked against it.
import ./house { Thing }

// A thing's own name, and whatever else can't be done without it. Each has to begin a word.
table telltales(thing: Thing) -> List<Str> {
  :coat        => ["coat"]
  :boots       => ["boot"]
  :bag         => ["bag", "shopping", "out for fish", "out for milk"]
  :bread_bin   => ["bread", "loaf", "toast", "sandwich"]
  :newspaper   => ["newspaper", "crossword"]
  :recipe_book => ["recipe", "a pie"]
  :letter      => ["letter", "address"]
  :homework    => ["homework", "essay", "causes of the thirty years' war"]
  :typewriter  => ["type", "typing"]
  :music       => ["sheet music", "sarabande"]
  :wireless    => ["wireless", "cricket"]
  :jigsaw      => ["jigsaw"]
  :cello       => ["cello", "nell plays"]
  :laundry     => ["laundry", "the washing", "a towel"]
  :suitcase    => ["suitcase", "gets his best suit", "gets at his best suit"]
  :cardigan    => ["cardigan"]
}

// These have a telltale in them, but leave the thing itself alone.
const idle_mentions: List<Str> = ["there are in a cello", "a crossword from the old newspapers"]

pub fn things_shown_in_use(sentence: Str) -> List<Thing> {
  var plain = " {sentence.lower_ascii()}"
  for mention in idle_mentions { plain = plain.replace(mention, "") }
  Thing.all.filter(thing => telltales(thing).any(telltale => plain.contains(" {telltale}")))
}

expect things_shown_in_use("Nell plays the sarabande.") == [:music, :cello]
expect things_shown_in_use("Albert finds a crossword from the old newspapers.") == []
expect things_shown_in_use("Nell dries her hair on a tea towel.") == []

test "naming a thing shows it in use" {
  thing = each(Thing.all)
  expect things_shown_in_use("Ruth picks up {thing.label}.") == [thing]
}
