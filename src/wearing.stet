// The proof that nobody wears the cardigan while the cat is on it. None of this runs.
//
// Day claims `is_never_on_what_is_worn` of its naps. That stays true if later naps are dropped or
// moved to the basket, by the first lemma here, or if a nap is added, by the second.
import ./days { naps_in_a_day }
import ./house { Spot, Who, breakfast_time, half_hour }
import ./people { Person }

pub spec fn is_never_on_what_is_worn(naps: [Spot]) -> Bool {
  every half in 0..2 * naps.size { not is_worn(naps[half / 2], naps, half + 1) }
}

// How this many half hours of these naps leave somebody. Day's own claim can't ask its scenes.
pub spec fn person_after(naps: [Spot], halves: Int, who: Who) -> Person {
  if not (0 < halves <= 2 * min(naps.size, naps_in_a_day)) { return Person.at_breakfast(who) }
  half = halves - 1
  person_after(naps, half, who).act(breakfast_time + half * half_hour, naps[half / 2]).person
}

pub spec fn is_worn(spot: Spot, naps: [Spot], halves: Int) -> Bool {
  spot is :on(thing) and any who: Who { person_after(naps, halves, who).wearing == thing }
}

pub proof fn people_depend_only_on_earlier_naps(a: [Spot], b: [Spot], halves: Size) {
  require halves <= 2 * a.size and halves <= 2 * b.size
  require every at in 0..(halves + 1) / 2 { a[at] == b[at] }
  claim every count in 0..=halves, who: Who {
    person_after(a, count, who) == person_after(b, count, who)
  }

  if halves > 0 { people_depend_only_on_earlier_naps(a, b, halves - 1) }
}

// A nap keeps Day's claim if its thing isn't being worn as the hour begins.
pub proof fn nothing_is_put_on_from_under_the_cat(naps: [Spot], spot: Spot) {
  require naps.size < naps_in_a_day and not is_worn(spot, naps, 2 * naps.size)
  require is_never_on_what_is_worn(naps)
  claim is_never_on_what_is_worn(naps + [spot])

  people_depend_only_on_earlier_naps(naps, naps + [spot], 2 * naps.size)
}
