// Reads the hour in a typed command, and gives the nap that begins then.
//
// An hour is a number, in figures or in words, and then perhaps am or pm: "two", "14:00", "noon" or
// "2 p.m.". It may have `padding` after its first word, as in "two o'clock in the afternoon".
// Beside it, each command allows just this:
//
//   without HOUR                      The hour may trail off, as in "2 in the".
//   back [to] HOUR                    The same, and padding may also follow "to".
//   what if [from | at] HOUR [on | onward | onwards]
//   what if ... basket ... [HOUR]     Any `basket_phrases` and `basket_words`, in any order.
import ./days { NapNumber, naps_in_a_day, time_of_nap }
import ./house { hour }
import ./page { o_clock }

const number_words: List<Str> =
  "one two three four five six seven eight nine ten eleven twelve".words().list()

type AmOrPm = am | pm

const am_or_pm_endings: List<(Str, AmOrPm)> = [
  ("am", :am),
  ("a m", :am),
  ("morning", :am),
  ("pm", :pm),
  ("p m", :pm),
  ("afternoon", :pm),
]

const padding: List<Str> = ["o clock", "oclock", "in", "the"]

// "to", "for" and "one" are passed over only in these phrases, since "up to 2", "for 2" and
// "from one" mean something.
const basket_phrases: List<Str> = [
  "to the", "to my", "to your", "to basket", "to sleep", "one had", "one d", "one slept", "o clock",
  "for the",
]

pub const basket_words: List<Str> = """
  what if would have happened happen i you we it cat had d was were been
  slept sleep napped nap lain lay stayed stay gone went go got spent curled up back
  in into the my your its basket instead just only all whole entire rest of day
  from at after since starting on onward onwards oclock
  """.words()
  .list()

pub fn nap_after_without(words: [Text]) -> NapNumber? {
  nap_named(try unpadded(words, may_trail_off: true))
}

pub fn nap_after_back(words: [Text]) -> NapNumber? {
  time = try unpadded(words, may_trail_off: true)
  nap_named(time.trim_prefix("to "))
}

// With no hour, a "what if" is about the whole day, and so begins at nap 0.
pub fn nap_after_what_if(words: [Text]) -> NapNumber? {
  if words.is_empty() { return 0 }
  var time = words
  if time is ["from" | "at", ..] { time = time[1..] }
  if time is [.., "on" | "onward" | "onwards"] { time = time[..time.size - 1] }
  nap_named(try unpadded(time, may_trail_off: false))
}

// Reads a whole "what if" that names the basket. Whatever isn't passed over has to be an hour.
pub fn nap_in_basket_question(words: [Text]) -> NapNumber? {
  question = joined_without(words, basket_phrases)
  time = question.split(' ').filter(word => not basket_words.has(word)).join(" ")
  if time == "" { return 0 }

  // Along with an hour, these may mean that one nap, and the answer is for the rest of the day.
  if words.any(word => word is "just" | "only" | "nap") { return none }
  nap_named(time)
}

fn unpadded(words: [Text], may_trail_off: Bool) -> Text? {
  if words is [.., "in" | "the"] and not may_trail_off { return none }
  joined_without(words, padding).trim()
}

// Joins the words, and leaves out each of the phrases in turn. A phrase is looked for with a space
// on each side, so that "in" isn't found in "nine". The first word has no space before it, so it's
// always kept. So is the second of a phrase that's typed twice running, since they share a space.
fn joined_without(words: [Text], phrases: [Str]) -> Text {
  var text = "{words.join(" ")} "
  for phrase in phrases { text = text.replace(" {phrase} ", " ") }
  text.trim_suffix(" ")
}

// Reads an hour that has no padding, and nothing beside it.
fn nap_named(time: Str) -> NapNumber? {
  for (ending, am_or_pm) in am_or_pm_endings {
    if time.strip_suffix(ending) is some(number) {
      return nap_at(try number_named(number.trim()), am_or_pm)
    }
  }

  nap_at(try number_named(time), none)
}

fn number_named(text: Str) -> Int? {
  if text is "noon" | "12 noon" | "midday" { return 12 }
  if number_words.find(text) is some(at) { return at + 1 }
  text.trim_suffix(":00").trim_suffix(" 00").to_int()  // "2.00" has been split at its point.
}

fn nap_at(named: Int, am_or_pm: AmOrPm?) -> NapNumber? {
  // The naps begin on the hours from eight in the morning to five, by either clock.
  claim match named {
    8..=11 if am_or_pm != :pm => result == named - 8
    12..=17 if am_or_pm != :am => result == named - 8
    1..=5 if am_or_pm != :am => result == named + 4
    else => result is none
  }

  for nap in 0..naps_in_a_day {
    time = time_of_nap(nap)
    wrong: AmOrPm = if time < 12 * hour { :pm } else { :am }
    if am_or_pm != wrong and (named == o_clock(time) or named == time / hour) { return nap }
  }

  none
}
