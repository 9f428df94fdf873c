// A day is nothing but the cat's naps. Everything else is worked out from them, so two days can't
// differ in any other way.
part supposed_days

import ./house { Spot, Time, Who, breakfast_time, half_hour, hour, sunlit_room, supper_time }
import ./scenes { Household, Scene }
import ./spots { is_free, is_free_in, spots_on_offer }
import ./talks { Talk }
import ./wearing

pub const naps_in_a_day = (supper_time - breakfast_time) / hour

pub type NapCount = Int where 0 <= it <= naps_in_a_day
pub type NapNumber = Int where 0 <= it < naps_in_a_day

pub type Day { pub readonly naps: List<Spot> = [] }
  claim @naps.size <= naps_in_a_day
  // In any day, whether it's played or supposed, nobody wears what the cat is on.
  claim wearing.is_never_on_what_is_worn(@naps)

pub fn Day.new() -> Day { Day {} }

pub fn time_of_nap(number: NapCount) -> Time { breakfast_time + number * hour }

pub fn Day.time(self) -> Time { time_of_nap(@naps.size) }

pub fn Day.is_over(self) -> Bool { @naps.size == naps_in_a_day }

// The cat has spent the night in its basket.
pub fn Day.cat(self) -> Spot { @naps.last() else :basket }

spec fn before_scene(lived: [Scene], at: Int) -> Household {
  if 0 < at <= lived.size { lived[at - 1].after } else { Household.at_breakfast() }
}

spec fn has_only_new_talks(scene: Scene, before: Household) -> Bool {
  scene.after.said == before.said + scene.talks
    and every talk in scene.talks { not before.said.has(talk) }
}

// Two scenes for each nap.
pub fn Day.scenes(self) -> List<Scene> uses nothing {
  claim result.size == 2 * @naps.size
  claim every at, scene in result { scene == Scene.new(before_scene(result, at), @naps[at / 2]) }
  claim every at, scene in result { has_only_new_talks(scene, before_scene(result, at)) }
  claim every at, scene in result { scene.after.time == breakfast_time + (at + 1) * half_hour }
  claim every at, scene in result {
    every who: Who {
      scene.after.person(who) == wearing.person_after(@naps, at + 1, who)
    }
  }

  // Nobody wears what the cat is on.
  claim every scene in result, who: Who {
    if scene.cat is :on(thing) { scene.after.person(who).wearing != thing }
  }

  var lived = List<Scene>()
  for half in 0..2 * @naps.size {
    before = lived.last()?.after else Household.at_breakfast()
    lived.push(Scene.new(before, @naps[half / 2]))
  }

  lived
}

pub fn Day.household(self) -> Household {
  claim result == before_scene(@scenes(), 2 * @naps.size)
  claim result.time == @time()
  claim every who: Who {
    result.person(who) == wearing.person_after(@naps, 2 * @naps.size, who)
  }

  @scenes().last()?.after else Household.at_breakfast()
}

// Where the cat may sleep next: in the sunlit room, where it already is, or in the basket.
pub fn Day.spots(self) -> List<Spot> {
  claim result.has(:basket) and result.has(@cat())
  claim every spot: Spot {
    result.has(spot)
      == (spot == :basket or spot == @cat() or is_free_in(sunlit_room(@time()), spot, @household()))
  }

  spots_on_offer(@household(), @cat())
}

// Sleeps for an hour. Returns false if the day is over, or the cat can't sleep there.
pub fn Day.sleep(edit self, spot: Spot) -> Bool {
  claim result == (not (old self).is_over() and (old self).spots().has(spot))
  claim @naps == if result { old @naps + [spot] } else { old @naps }

  if @is_over() or not @spots().has(spot) { return false }
  @add_nap(spot)
  true
}

fn Day.add_nap(edit self, spot: Spot) {
  proved require not @is_over() and not wearing.is_worn(spot, @naps, 2 * @naps.size)
  claim @naps == old @naps + [spot]

  proof wearing.nothing_is_put_on_from_under_the_cat(@naps, spot)
  @naps.push(spot)
}

// The day as it was when this many naps had been slept.
pub fn Day.as_of(self, count: NapCount) -> Day {
  require count <= @naps.size
  claim result.naps == @naps[..count]

  proof wearing.people_depend_only_on_earlier_naps(@naps, @naps[..count], 2 * count)
  Day { naps: @naps[..count] }
}

// However much later in the day it is, a talk is remembered, and isn't had again.
pub proof fn no_talk_is_repeated(day: Day, talk: Talk, earlier: Size, later: Size) {
  require earlier < later < 2 * day.naps.size
  claim if day.scenes() returns lived and lived[earlier].talks.has(talk) {
    lived[later].after.said.has(talk) and not lived[later].talks.has(talk)
  }

  if earlier + 1 < later { no_talk_is_repeated(day, talk, earlier, later - 1) }
}

// Two days are the same in every respect for as long as the cat has slept in the same places.
pub proof fn days_differ_only_through_the_cat(a: Day, b: Day, half: Size) {
  require half / 2 < a.naps.size and half / 2 < b.naps.size
  require every at in 0..=half / 2 { a.naps[at] == b.naps[at] }
  claim if a.scenes() returns lived_a {
    if b.scenes() returns lived_b { lived_a[half] == lived_b[half] }
  }

  if half > 0 { days_differ_only_through_the_cat(a, b, half - 1) }
}
