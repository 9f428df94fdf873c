// How a reader can tell from a sentence that one of the things is in use. This knows nothing of the
// errands, so that what they're said to need can be checked against it.
import ./house { Place, Thing, Who }

// A thing's own name, and whatever else can't be done without it. Each has to begin a word.
table telltales(thing: Thing) -> List<Str> {
  :coat        => ["coat"]
  :boots       => ["boot"]
  :bag         => ["bag", "shopping", "out for fish", "out for milk"]
  :bread_bin   => ["bread", "loaf", "toast", "sandwich"]
  :newspaper   => ["newspaper", "crossword"]
  :recipe_book => ["recipe", "a pie"]
  :letter      => ["letter", "address"]
  :homework    => ["homework", "essay", "causes of the thirty years' war"]
  :typewriter  => ["type", "typing"]
  :music       => ["sheet music", "sarabande"]
  :wireless    => ["wireless", "cricket"]
  :jigsaw      => ["jigsaw"]
  :cello       => ["cello", "nell plays"]
  :laundry     => ["laundry", "the washing", "a towel"]
  :suitcase    => ["suitcase", "gets his best suit", "gets at his best suit"]
  :cardigan    => ["cardigan"]
}

// These have a telltale in them, but leave the thing itself alone.
const idle_mentions: List<Str> = ["there are in a cello", "a crossword from the old newspapers"]

pub fn things_shown_in_use(sentence: Str) -> List<Thing> {
  var plain = " {sentence.lower_ascii()}"
  for mention in idle_mentions { plain = plain.replace(mention, "") }
  Thing.all.filter(thing => telltales(thing).any(telltale => plain.contains(" {telltale}")))
}

// What this person can't be in this place without, whether or not a sentence mentions it.
table taken_along(who: Who, place: Place) -> Thing? {
  :ruth   | :town                 => :bag
  :martin | :town                 => :coat
  :albert | :town or :room(:shed) => :boots
  _       | _                     => none
}

// What a sentence about this place shows in use, along with what goes without saying there.
pub fn things_used(sentence: Str, place: Place) -> List<Thing> {
  shown = things_shown_in_use(sentence)
  unsaid = Who.all
    .filter(who => sentence.contains(who.label))
    .filter_map(who => taken_along(who, place))
    .filter(thing => not (thing == :coat and sentence.contains("in a mackintosh")))

  Thing.all.filter(thing => shown.has(thing) or unsaid.has(thing))
}

expect things_used("Albert posts the letter.", :town) == [:boots, :letter]
expect things_used("Albert sneezes.", :room(:hall)) == []
expect things_shown_in_use("Nell plays the sarabande.") == [:music, :cello]
expect things_shown_in_use("Albert finds a crossword from the old newspapers.") == []
expect things_shown_in_use("Nell dries her hair on a tea towel.") == []

test "naming a thing shows it in use" {
  thing = each(Thing.all)
  expect things_shown_in_use("Ruth picks up {thing.label}.") == [thing]
}
