// The days that "what if" and "without" suppose. They're a part of `days`, since no other module
// may make a Day out of naps that weren't on offer.
part of days

// For "what if": the same naps up to number `first`, and the basket from then on.
pub fn Day.in_basket_from(self, first: NapCount) -> Day {
  require first <= @naps.size
  claim result.naps.size == @naps.size
  claim every at, nap in result.naps {
    nap == if at < first { @naps[at] } else { :basket }
  }

  naps = List.filled_by(@naps.size, at => if at < first { @naps[at] } else { :basket })
  proof wearing.people_depend_only_on_earlier_naps(@naps, naps, 2 * first)
  Day { naps }
}

// For "without": this one nap in the basket, and the rest where they were. That may leave a later
// nap's thing in use, or its knees on their feet, and then it's spent in the basket too.
pub fn Day.without_nap(self, number: NapNumber) -> Day {
  require number < @naps.size
  claim result.naps.size == @naps.size
  claim result.naps[..number] == @naps[..number] and result.naps[number] == :basket
  claim every at in number + 1..@naps.size {
    result.naps[at]
      == if is_free(@naps[at], result.as_of(at).household()) { @naps[at] } else { :basket }
  }

  var other = @as_of(number)
  other.add_nap(:basket)
  for at in number + 1..@naps.size {
    other.add_nap(if is_free(@naps[at], other.household()) { @naps[at] } else { :basket })
  }

  other
}

// Until the hour that's named, going without a nap changes nothing.
pub proof fn nothing_differs_before_the_missing_nap(day: Day, number: NapNumber, half: Size) {
  require half / 2 < number < day.naps.size
  claim if day.without_nap(number) returns other
      and day.scenes() returns ours
      and other.scenes() returns theirs {
    ours[half] == theirs[half]
  }

  if day.without_nap(number) returns other { days_differ_only_through_the_cat(day, other, half) }
}

// "without 5" and "what if 5" suppose the same day.
pub proof fn going_without_the_last_nap_is_going_to_the_basket(day: Day) {
  require day.is_over()
  claim if day.without_nap(naps_in_a_day - 1) returns other {
    other == day.in_basket_from(naps_in_a_day - 1)
  }
}
