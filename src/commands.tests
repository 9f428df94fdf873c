import ./days { naps_in_a_day }
import ./hours { basket_words }

fn typed(line: Str) -> Command {
  parse(line, [:on(:bread_bin), :knees(:albert), :basket], :basket)
}

test "a spot can be chosen by number, by name or in a sentence" {
  line = each("2", " 2. ", "knees", "Albert", "lap", "Sleep on Albert's knees!", "albert’s lap")
  expect typed(line) == :sleep(:knees(:albert))
}

test "every spot answers to its label, even when it's out of reach" {
  spot = each(every_spot)
  expect typed(spot_label(spot)) == :sleep(spot)
}

test "nonsense, and numbers that aren't on the menu, choose nothing" {
  line = each("0", "4", "-1", "1 2", "99999999999999999999", "the", "sleep", "coat boots", "猫")
  expect typed(line) == :unclear
}

test "of two pairs of knees, the player has to say whose" {
  expect parse("knees", [:knees(:ruth), :knees(:nell)], :basket) == :unclear
}

test "what if may name an hour of the day" {
  expect typed(each("what if", "What would have happened had I slept in the basket?", "what if 8"))
    == :what_if(0)
  expect typed(each("what if 2", "what if from 2pm?", "what if 14:00")) == :what_if(6)
  expect typed(each("what if 6", "what if 0", "what if 2:30")) == :unclear
}

test "every hour can be named by either clock" {
  nap = each(0..naps_in_a_day)
  face = ["8am", "9am", "10am", "11am", "12pm", "1pm", "2pm", "3pm", "4pm", "5pm"][nap]
  expect typed("what if {face}") == :what_if(nap)
  expect typed("what if {8 + nap}:00") == :what_if(nap)
}

expect typed("stay") == :sleep(:basket) and typed("") == :look and typed("QUIT") == :quit

test "a question that can't be answered isn't taken for one that can" {
  asked = each(
    "9pm",
    "2 am",
    "2.30",
    "half past 2",
    "10 to 2",
    "-1",
    "until 2",
    "up to 2",
    "for 2 hours",
    "all afternoon",
    "I had slept on the coat",
    "I hadn't slept in the basket",
  )
  expect typed("what if {asked}") == :unclear
}

test "a question about one nap, or about staying put, isn't answered as one about the basket" {
  asked = each(
    "I had spent just my 9:00 nap in the basket",
    "I had slept in the basket only at 9",
    "I had spent one nap in the basket",
    "2 only",
    "I had stayed at 9",
    "I had stayed up",
  )
  expect typed("what if {asked}") == :unclear
}

test "the question can be put in ordinary words" {
  whole_day = each(
    "I'd just stayed in my basket all day instead",
    "one had slept in the basket",
    "the cat had curled up in its basket for the whole day",
  )
  expect typed("what if {whole_day}") == :what_if(0)
  expect typed("what if I went back to the basket at one for the rest of the day") == :what_if(5)
}

test "an hour that's written out isn't taken for the whole day" {
  expect typed("what if two") == :what_if(6) and typed("what if noon") == :what_if(4)
}

// Ways to write this time of day, none of which could mean any other.
fn spellings(hours: Int, minutes: Int) -> List<Text> {
  face = if hours % 12 == 0 { 12 } else { hours % 12 }
  name = "one two three four five six seven eight nine ten eleven twelve".words().list()[face - 1]
  past = minutes.zero_pad(2)
  var times: List<Text> = ["{face}:{past}", "{face}.{past}"]
  if minutes == 0 {
    times.extend(["{face}", "{name}", "{face} o'clock", "({name} o'clock)"])
  }

  halves: List<Str> = if hours < 12 {
    [" am", " a.m.", " in the morning"]
  } else {
    [" PM", " p.m.", " in the afternoon"]
  }

  var all = times.flat_map(time => halves.map(half => time + half))
  all.push("{face}:{past}{halves[0].trim()}")
  if hours > 12 { all.extend(["{hours}:{past}", "{hours}.{past}"]) }
  all
}

test "every command takes a time just if a nap begins then, however it's written" {
  hours = each(0..24)
  minutes = each(0, 2, 30)
  nap: NapNumber? = if 8 <= hours <= 17 and minutes == 0 { hours - 8 } else { none }
  for time in spellings(hours, minutes) {
    questions = [
      "what if {time}",
      "What if I'd gone to the basket at {time}?",
      "what would have happened had you slept in your basket from {time} on",
    ]

    for question in questions {
      expect typed(question) == if nap is some(first) { :what_if(first) } else { :unclear }
    }

    for verb in ["back", "back to", "go back", "Go back to"] {
      expect typed("{verb} {time}") == if nap is some(first) { :back(first) } else { :unclear }
    }

    expect typed("without {time}") == if nap is some(number) { :without(number) } else { :unclear }
  }
}

test "a question about any other spot is never answered for the basket" {
  spot = each(every_spot)
  expect typed("what if I had slept on {spot_label(spot)}{each("", " from 8")}")
    == if spot == :basket { :what_if(0) } else { :unclear }
}

test "no unknown word in a question is passed over" (number: u16) {
  var words: List<Text> = ["I", "had", "slept", "in", "the", "basket", "from", "2", "pm"]
  words.insert(each(0..=9), "x{number}")
  expect typed("what if {words.join(" ")}") == :unclear
}

const openings: List<Str> = ["what if", "what would have happened"]

// Each has the nap that it names.
const some_hours: List<(Str, NapNumber)> = [
  ("8", 0),
  ("9:00", 1),
  ("one", 5),
  ("two o'clock in the afternoon", 6),
  ("4pm", 8),
]

test "with no word of the basket, a question may add only an hour" {
  set_time_limit(120s)
  opening = each(openings)
  (time, nap) = each(some_hours)
  var known = basket_words.filter(word => word != "basket")
  known.extend(["", "to sleep", "for the", "one had", "from at", "on on"])
  for before in known {
    for after in known {
      expect typed("{opening} {before} {after}")
        == if before == "" and after == "" { :what_if(0) } else { :unclear }

      // "oclock" is part of the hour.
      is_only_an_hour =
        before is "" | "from" | "at" and after is "" | "oclock" | "on" | "onward" | "onwards"
      expect typed("{opening} {before} {time} {after}")
        == if is_only_an_hour { :what_if(nap) } else { :unclear }
    }
  }
}

expect typed(each("what would", "what would happen", "what would have 2")) == :unclear

test "a question about the basket is answered unless it singles out an hour" (picks: List<u8>) {
  padding = picks.map(pick => basket_words[Int(pick) % basket_words.size])
  for extra in ["", "just", "only", "nap"] {
    words = padding + [extra]
    is_singled_out = words.has("just") or words.has("only") or words.has("nap")
    for opening in openings {
      for basket in ["in the basket", "to basket"] {
        question = "{opening} {words.join(" ")} {basket}"
        expect typed(question) == :what_if(0)
        for (time, nap) in some_hours {
          expected: Command = if is_singled_out { :unclear } else { :what_if(nap) }
          expect typed("{question} at {time}") == expected

          is_pronoun = time == "one" and basket == "to basket" and words[0] is "had" | "d" | "slept"
          expect typed("{opening} {time} {basket} {words.join(" ")}")
            == if is_pronoun { :what_if(0) } else { expected }
        }
      }
    }
  }
}

// Here "one" is whoever slept, and not an hour.
expect typed("what if one to basket {each("slept", "had gone")}") == :what_if(0)

test "back may name an hour, and its number is never a count of naps" {
  expect typed(each("back", "Go back!", "undo")) == :back(none)
  expect typed(each("back 1", "back one", "go back to 1 oclock")) == :back(5)
  expect typed(each("back noon", "back to midday", "back 12 noon")) == :back(4)
}

test "no other line with back in it takes a nap back" {
  line = each(
    "back to",
    "back 0",
    "back -1",
    "back 6",
    "back 9 10",
    "back 10 to 2",
    "back 2 hours",
    "back one nap",
    "back in 2",
    "back to the morning",
    "go back to sleep",
    "go back to the basket",
    "go back to the basket at two",
    "undo 11",
  )
  expect typed(line) == :unclear
}

expect typed("Without noon?") == :without(4) and typed("without 1 oclock") == :without(5)

test "without needs an hour, and nothing else" {
  words = each("", "0", "-1", "6", "7", "9 10", "to 9", "the coat", "the basket", "my 9:00 nap")
  expect typed("without {words}") == :unclear
}

test "an hour may trail off after back or without, but not after what if" {
  time = each("2 in", "2 the", "2 o'clock in the")
  expect typed("back {time}") == :back(6) and typed("without {time}") == :without(6)
  expect typed("what if {time}") == :unclear and typed("what if from {time} on") == :unclear
}

test "padding may come before an hour only after back to" {
  padding = each("in", "the", "oclock", "o'clock")
  expect typed("back to {padding} 2") == :back(6)
  expect typed("{each("back", "without", "what if", "what if from")} {padding} 2") == :unclear
}

test "padding that's typed twice running makes an unclear line" {
  command = each("back", "without", "what if")
  padding = each("in", "the", "oclock", "o'clock")
  expect typed("{command} 2 {padding} pm") == typed("{command} 2")
  expect typed("{command} 2 {padding} {padding} pm") == :unclear
}

test "a hint may name a person, their thing or both" {
  (goal, person, thing) = each(
    (Goal.job, "Martin", "job"),
    (Goal.letter, "Ruth", "letter"),
    (Goal.cello, "Nell", "cello"),
    (Goal.suitcase, "Albert", "suitcase"),
  )
  expect typed(
    each("hint {person}", "Hint {thing}?", "hint {person}’s {thing}", "hint {goal.label}")
  ) == :hint(goal)
}

expect typed("hint") == :hint(none) and typed("HINT ALL") == :hint(:happy_ending)

test "any other words after hint make an unclear line" {
  words = each("coat", "Ruth Nell", "Ruth's cello", "Ruth Ruth", "the letter", "all Ruth", "s", "1")
  expect typed("hint {words}") == :unclear
}
