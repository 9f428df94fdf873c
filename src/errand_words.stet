// How each errand is told. A line has to read well however the person came to the errand, and
// whoever else is in the room. There may be nobody, so no line has anyone speak in the house.
import ./errands { Errand, put_on_by }
import ./house { Room, Thing }
import ./people { Act }
import ./scenes { Scene }
import ./talks { Talk }
import ./telltales { things_used }

// `aim` completes "Ruth means to", and `line` is told when the errand begins.
data Words { aim: Str, line: Str }

fn words(aim: Str, line: Str) -> Words { Words { aim, line } }

pub fn aim_of(errand: Errand) -> Str { usual_words(errand).aim }

// Tells the errand, if this act begins it. Other modules have no other way to get an errand's line.
pub fn doing_line(act: Act, said: [Talk]) -> Str? {
  claim (result is not none) == (act.deed == :begins)
  claim if result is some(line) {
    line == usual_words(act.errand).line or retold(act.errand)?.1 == line
  }

  if act.deed == :begins { errand_line(act.errand, said) } else { none }
}

// The player never reads of a thing being used while the cat is on it. This goes by the words of
// the lines and where they're set, so it's false if a need is left out of the errands' table.
pub proof fn no_line_uses_what_the_cat_is_on(scene: Scene, said: [Talk], thing: Thing) {
  require scene.cat == :on(thing)
  claim every act in scene.acts {
    doing_line(act, said) is none or not uses_shown.has((act.errand, thing))
  }
}

const uses_shown: List<(Errand, Thing)> = every_line().flat_map(((errand, line)) => {
  things_used(line, errand.place).map(thing => (errand, thing))
})

fn every_line() -> List<(Errand, Str)> {
  var lines = List<(Errand, Str)>()
  for errand in Errand.all {
    lines.push((errand, usual_words(errand).line))
    if retold(errand) is some((_, line)) { lines.push((errand, line)) }
  }

  lines
}

fn errand_line(errand: Errand, said: [Talk]) -> Str {
  if retold(errand) is some((talk, line)) and said.has(talk) {
    line
  } else {
    usual_words(errand).line
  }
}

fn usual_words(errand: Errand) -> Words {
  match errand {
    :porridge => words(
      "make porridge",
      "Ruth stirs porridge in the kitchen, and looks out of the window, northward.",
    )
    :shopping => words("buy fish", "Ruth goes out for fish. She is the best of them.")
    :beds =>
      words("make the beds", "Ruth shakes sheets on the landing, ruining several good hollows.")
    :pie =>
      words("make a pie", "Ruth makes a pie in the kitchen, from a recipe she knows by heart.")
    :address => words(
      "copy out the address",
      "In the study, Ruth copies the marine station's address onto an envelope. It takes her half an hour.",
    )
    :post => words(
      "post her answer",
      "At the post office Ruth writes that she is honoured, but can't be spared. She comes home the long way, by the aquarium.",
    )
    :ironing => words("iron", "Ruth irons five office shirts in the kitchen.")
    :folding => words(
      "fold the washing",
      "Ruth folds the laundry on the landing, until it is no use to anyone.",
    )
    :accounts => words(
      "do the accounts",
      "Ruth does the accounts in the study. They don't come out, and she can't see why.",
    )
    :potatoes => words(
      "peel potatoes",
      "Ruth peels potatoes in the kitchen. Nothing has ever come of potatoes.",
    )
    :milk => words("fetch the milk", "Ruth runs out for milk.")
    :gravy => words("see to supper", "Ruth moves saucepans about in the kitchen.")
    :larder => words(
      "search the larder",
      "Ruth searches the larder for a supper with no fish in it. This may have been a mistake.",
    )
    :onions =>
      words("get onions for soup", "Ruth settles for soup, and goes down to the shed for onions.")
    :oven => words("clean the oven", "Ruth stays at home and cleans the oven, with some violence.")
    :darning => words("darn socks", "Ruth sits down on the top stair to darn a sock.")
    :tinned_milk => words(
      "make do with tinned milk",
      "Ruth goes down to the shed for a tin of milk. It is the wrong kind of tin.",
    )
    :address_again => words(
      "try the letter again",
      "Ruth goes back to the study, addresses a clean envelope, and checks it against the letter, twice.",
    )
    :last_post => words(
      "catch the last post",
      "Ruth catches the last post. She has written that she is honoured, but can't be spared.",
    )

    :train => words(
      "leave for the office",
      "Martin leaves for the office in his coat. At the corner he turns toward the park.",
    )
    :applications => words(
      "type applications",
      "Martin lets himself in at the back, and types \"Dear Sirs\" in the study, as quietly as he can.",
    )
    :cricket => words(
      "hear the cricket",
      "Martin sits in the parlour with the cricket turned very low. Others are also losing.",
    )
    :library => words(
      "go out for the afternoon",
      "Martin goes out in his coat, so as to be seen coming home in it.",
    )
    :changing => words(
      "change out of his suit",
      "Martin changes into his cardigan on the landing, like a man who has had a long day.",
    )
    :mower =>
      words("oil the mower", "Martin oils the mower in the shed. It has never been so well oiled.")
    :pub => words("go to the Plough", "Martin goes to the Plough, to make half a pint last.")
    :mackintosh => words(
      "find his old mackintosh",
      "Martin goes down to the shed to look for his old mackintosh. He doesn't hurry.",
    )
    :late_train =>
      words("leave late", "Martin leaves for the office in a mackintosh that smells of creosote.")
    :longhand => words(
      "write by hand",
      "Martin takes a pen to the kitchen table, and gets as far as \"Dear\".",
    )
    :transistor =>
      words("borrow Nell's radio", "Martin climbs to the attic, where there's a transistor radio.")
    :gutter => words(
      "look at the gutter",
      "Martin inspects the gutter from the attic window. It is still there.",
    )
    :stove =>
      words("get warm", "Martin stands by the kitchen stove in his shirtsleeves. He is learning.")
    :cutlery => words(
      "lay the table",
      "Martin stays in and lays the kitchen table. He has to open every drawer.",
    )

    :lie_in => words("stay in bed", "Nell is asleep in the attic. She shows promise.")
    :scales => words(
      "practise",
      "Nell plays scales in the parlour, softly, so that her grandfather won't hear.",
    )
    :toast =>
      words("make toast", "Nell eats toast in the kitchen, standing up, with the butter left out.")
    :sums => words(
      "do some sums",
      "In the attic, Nell works out how many weeks of groceries there are in a cello.",
    )
    :essay =>
      words("write her essay", "Nell sits in the study with the causes of the Thirty Years' War.")
    :posters => words("tidy her room", "In the attic, Nell takes down the music college's poster.")
    :sarabande =>
      words("play the sarabande", "Nell plays the sarabande in the parlour, one last time, twice.")
    :ceiling => words(
      "lie on her floor",
      "Nell lies on the attic floor in the daytime. You have taught her all you can.",
    )
    :polish => words(
      "polish the cello",
      "Nell polishes the cello in the parlour, and buckles it into its case.",
    )
    :harbottles | :harbottles_early | :harbottles_late => words(
      "take the cello to Harbottle's",
      "Nell carries the cello to Harbottle's music shop, and accepts his offer. The case is lighter on the way home.",
    )
    :bath => words(
      "get a towel and have a bath",
      "Nell takes a towel from the landing and gets wet all over, on purpose.",
    )
    :window =>
      words("sit by the window", "Nell sits at the parlour window, fingering a tune on her arm.")
    :apples => words("find an apple", "Nell goes down to the shed, where the apples are kept.")
    :puncture => words(
      "mend her bicycle",
      "Nell abandons the Thirty Years' War, and mends a puncture in the shed.",
    )
    :atlas => words(
      "look at the atlas",
      "Nell sits in the study with the atlas, looking at places that aren't here.",
    )
    :sink => words(
      "wash her hair",
      "Nell washes her hair at the kitchen sink, and dries it on a tea towel.",
    )
    :polish_again => words(
      "try the cello again",
      "Nell goes back to the parlour for the cello. Harbottle's shuts at six.",
    )

    :seedlings => words(
      "see to his seedlings",
      "Albert puts on his boots, and goes to the shed to label seedlings for whoever has them next.",
    )
    :crossword => words(
      "do the crossword",
      "Albert sits down in the kitchen with the crossword. He makes an excellent lap.",
    )
    :pots =>
      words("wash flowerpots", "Albert washes flowerpots in the shed, where he's in nobody's way.")
    :lunch => words(
      "make a sandwich",
      "Albert eats a sandwich in the kitchen. He has taken the crusts, to save the loaf.",
    )
    :sky => words(
      "finish the sky",
      "Albert sits over the jigsaw in the parlour. One piece is missing. You know where.",
    )
    :doze =>
      words("rest his eyes", "Albert rests his eyes in the study. It is amateur work, but sincere.")
    :suit => words(
      "get out his best suit",
      "On the landing, Albert gets his best suit out of a suitcase that is otherwise fully packed.",
    )
    :fairlawns | :fairlawns_late => words(
      "call at Fairlawns",
      "Albert walks to Fairlawns Rest Home in his best suit, and takes the room. It looks out on the bins.",
    )
    :lock_up => words(
      "shut up the shed",
      "Albert puts on his boots, and goes to say good night to the seedlings.",
    )
    :clock =>
      words("wind the clock", "Albert goes to the parlour in his slippers, and winds the clock.")
    :old_papers => words(
      "find an old crossword",
      "Albert climbs to the attic, for a crossword from the old newspapers in the trunk.",
    )
    :biscuits => words(
      "make do with biscuits",
      "Albert lunches in the study, on biscuits that he keeps behind the dictionary.",
    )
    :dishes => words(
      "dry the dishes",
      "Albert goes to be useful in the kitchen, and dries some dishes that were dry.",
    )
    :tea => words(
      "have some tea",
      "Albert can't call anywhere dressed like this. He sits down in the kitchen with a pot of tea.",
    )
    :fire =>
      words("light the fire", "Albert lights the parlour fire. Somebody has finally had an idea.")
    :suit_again => words(
      "try the suitcase again",
      "On the landing, Albert puts on his best suit, and stands the suitcase on end. Nobody could sleep on that.",
    )

    :supper => words("come to supper", "It is time for supper.")
  }
}

// After a talk, some errands are done in another spirit. They are still the same errands.
fn retold(errand: Errand) -> (Talk, Str)? {
  match errand {
    :post => (
      :offer,
      "At the post office Ruth writes YES, and has to ask for another form, having gone through the paper.",
    )
    :last_post => (:offer, "Ruth runs for the last post, and catches it. She has written YES.")
    :ironing => (:job, "Ruth irons in the kitchen. She leaves out the office shirts.")
    :accounts =>
      (:job, "Ruth does the accounts in the study. They are no better, but they make sense now.")
    :applications => (:job, "Martin types \"Dear Sirs\" in the study, as loudly as he likes.")
    :cricket => (:job, "Martin sits in the parlour with the cricket turned up.")
    :library =>
      (:job, "Martin goes out in his coat to read the vacancies at the library, by the front door.")
    :changing =>
      (:job, "Martin changes into his cardigan on the landing, and hangs the suit at the back.")
    :sums => (:park, "In the attic, Nell tears up a page of sums.")
    :posters => (:park, "In the attic, Nell straightens the music college's poster.")
    :sarabande => (
      :park,
      "Nell plays the sarabande in the parlour. You happen to know what strings are made of.",
    )
    :harbottles | :harbottles_early | :harbottles_late => (
      :park,
      "Nell carries the cello to Harbottle's music shop, declines his offer, and has him fit a new A string.",
    )
    :suit => (
      :burden,
      "On the landing, Albert gets his best suit out of the suitcase, and then everything else.",
    )
    :fairlawns | :fairlawns_late => (
      :burden,
      "Albert walks to Fairlawns Rest Home in his best suit, to tell them that he is needed elsewhere.",
    )
    else => none
  }
}

test "every errand's line is a whole sentence" {
  errand = each(Errand.all)
  line = errand_line(errand, each([], Talk.all.map(talk => talk)))
  expect line[0] is 'A'..='Z' and line.ends_with(".")
}

test "Ruth's answer depends on whether she has told Martin of the offer" {
  expect errand_line(:post, [:bench, :job]).contains("can't be spared")
  expect errand_line(:post, [:bench, :job, :offer]).contains("YES")
}

test "an errand needs all that its line uses, and no more" {
  (errand, line) = each(every_line())
  expect Thing.all.filter(thing => errand.needs(thing)) == things_used(line, errand.place)
}

test "the errands that give an answer are those whose lines say so" {
  answers = ["can't be spared", "YES", "his offer", "takes the room", "needed elsewhere"]
  (errand, line) = each(every_line())
  expect errand.gives_answer() == answers.any(answer => line.contains(answer))
}

test "whoever is told of as changing into a thing is left wearing it" {
  (errand, line) = each(every_line())
  clothes = line.cut_text(" changes into ").1 else ""
  expect put_on_by(errand) == things_used(clothes, errand.place).first()
}

test "a line names no room but the one that its errand is in" {
  (errand, line) = each(every_line())
  expect Room.all.all(room => not line.contains(room.label) or errand.place == :room(room))
}

test "whoever is told of as sitting is seated" {
  (errand, line) = each(every_line())
  expect errand.is_seated or not line.contains(" sits ")
}
