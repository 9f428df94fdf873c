// Tells what would have happened had the cat slept in the basket.
import ./days { Day, NapCount, NapNumber, naps_in_a_day, time_of_nap }
import ./dialogue { topic }
import ./errand_words { doing_line }
import ./evening { supper_of }
import ./goals { Goal }
import ./house { Spot }
import ./matters { Matter, Outcome, has_martin_owned_up }
import ./page { Page, clock_text, listed }
import ./scenes { Scene }
import ./sunshine { hours_of_sun }
import ./talks { Talk }

// Compares the day with one that's spent in the basket from nap number `first` on.
pub fn tell_what_if(edit page: Page, day: Day, first: NapCount) {
  require day.is_over()

  // The day that's reported has the player's naps up to `first`, and the basket from then on.
  claim before tell_differences(_, played, supposed) {
    played == day and supposed.naps.size == day.naps.size and every at, nap in supposed.naps {
      nap == if at < first { day.naps[at] } else { :basket }
    }
  }

  // It's reported unless it's the day that was played.
  claim tell_differences.calls.size
    == if every at, nap in day.naps { at < first or nap == :basket } { 0 } else { 1 }

  other = day.in_basket_from(first)
  span = if first == 0 { "all day" } else { "from {clock_text(time_of_nap(first))} on" }
  if other == day {
    page.paragraph("You did sleep in the basket {span}. This is what happened.")
    return
  }

  page.paragraph("Suppose that you had slept in the basket {span}.")
  tell_differences(edit page, day, other)
}

// Compares the day with one in which just this nap is spent in the basket.
pub fn tell_without(edit page: Page, day: Day, number: NapNumber) {
  require day.is_over()

  // The day that's reported is the one without that nap, unless it was in the basket anyway.
  claim before tell_differences(_, played, supposed) {
    played == day and supposed == day.without_nap(number)
  }

  claim tell_differences.calls.size == if day.naps[number] == :basket { 0 } else { 1 }

  time = clock_text(time_of_nap(number))
  if day.naps[number] == :basket {
    page.paragraph("You did sleep in the basket at {time}. This is what happened.")
    return
  }

  other = day.without_nap(number)
  page.paragraph("Suppose that you had spent just your {time} nap in the basket.")
  tell_lost_naps(edit page, day, other, number)
  tell_differences(edit page, day, other)
}

// Owns up to any later naps that couldn't have been taken where they really were.
fn tell_lost_naps(edit page: Page, day: Day, other: Day, number: NapNumber) {
  var lost = List<NapNumber>()
  for at in number + 1..naps_in_a_day {
    if other.naps[at] != day.naps[at] { lost.push(at) }
  }

  if lost.is_empty() { return }
  var reasons = List<Text>()
  for run in lost.chunks_by(at => day.naps[at]) {
    times = listed(run.map(at => clock_text(time_of_nap(at))))
    reasons.push("At {times}, {why_not_free(day.naps[run[0]])}.")
  }

  hours = if lost.size == 1 { "that hour" } else { "those hours" }
  page.paragraph("{reasons.join(" ")} You would have spent {hours} in the basket too.")
}

fn why_not_free(spot: Spot) -> Text {
  match spot {
    :on(thing) => "somebody would have got {thing.label} already"
    :knees(who) => "{who.label} wouldn't have been sitting down"
    :basket => panic("the basket is always free")
  }
}

fn tell_differences(edit page: Page, day: Day, other: Day) {
  ours = day.scenes()
  theirs = other.scenes()
  tell_other_doings(edit page, ours, theirs)
  tell_talks_only_in(edit page, ours, theirs, "These conversations would never have happened:")
  tell_talks_only_in(edit page, theirs, ours, "These would have happened, but for you:")

  page.gap()
  page.row(["", "As it was", "In the basket"])
  page.row([Goal.job.label, job_verdict(day), job_verdict(other)])
  for matter in Matter.all {
    page.row([
      matter.label,
      verdict(matter, matter.outcome(ours)),
      verdict(matter, matter.outcome(theirs)),
    ])
  }

  page.row(["Conversations", "{day.household().said.size}", "{other.household().said.size}"])
  page.row(["Supper", supper_of(ours).label, supper_of(theirs).label])
  page.row(["Hours of sun", "{hours_of_sun(ours)}", "{hours_of_sun(theirs)}"])
  page.paragraph(
    if hours_of_sun(theirs) < hours_of_sun(ours) {
      "You would have had less sun. It doesn't bear thinking about."
    } else {
      "You would have had just as much sun, so it comes to the same thing."
    }
  )
}

// The lines for the errands that begin in this scene.
fn doings(scene: Scene) -> List<Text> {
  said = scene.said_before()
  scene.acts.filter_map(act => doing_line(act, said))
}

// Tells what's done in the other day, and at no time in ours.
fn tell_other_doings(edit page: Page, ours: [Scene], theirs: [Scene]) {
  familiar = ours.flat_map(doings)
  var is_any_new = false
  page.gap()
  for scene in theirs {
    lines = doings(scene).filter(line => not familiar.has(line))
    page.timed(scene.time, lines)
    is_any_new = is_any_new or not lines.is_empty()
  }

  if not is_any_new {
    page.paragraph("Nobody would have done anything that they didn't do anyway.")
  }
}

fn tell_talks_only_in(edit page: Page, lived: [Scene], other: [Scene], heading: Str) {
  missed = Talk.all.filter(talk => has_talk(lived, talk) and not has_talk(other, talk))
  if missed.is_empty() { return }
  page.paragraph(heading)
  for scene in lived {
    page.timed(scene.time, scene.talks.filter(talk => missed.has(talk)).map(talk_title))
  }
}

fn has_talk(lived: [Scene], talk: Talk) -> Bool { lived.any(scene => scene.talks.has(talk)) }

fn talk_title(talk: Talk) -> Text {
  "{talk.first.label} and {talk.second.label}, about {topic(talk)}"
}

fn job_verdict(day: Day) -> Str {
  if has_martin_owned_up(day.household().said) { "owned up to" } else { "pretended" }
}

table verdict(matter: Matter, outcome: Outcome) -> Str {
  :letter   | :given_up       => "no"
  :letter   | :told_too_late  => "no, and regretted"
  :letter   | :put_off        => "unanswered"
  :letter   | :told           => "yes, tomorrow"
  :letter   | :saved          => "yes"
  :cello    | :given_up       => "sold"
  :cello    | :told_too_late  => "sold, and regretted"
  :cello    | :put_off        => "still for sale"
  :cello    | :told or :saved => "kept"
  :suitcase | :given_up       => "leaving"
  :suitcase | :told_too_late  => "leaving, under protest"
  :suitcase | :put_off        => "still packed"
  :suitcase | :told or :saved => "staying"
}
