// The walk, which makes every move in every state that a player can bring the story to.
import ./days { Day, naps_in_a_day }
import ./errands { Errand }
import ./evening { supper_of }
import ./house { Who }
import ./matters { Matter }
import ./people { Deed }
import ./talks { Talk }
import ./telling { doing_in }

// Days that are in the same state at the same hour go on in the same way, so it's enough to follow
// one of them.
//
// This isn't the hints' `Situation`, which has only what bears on the goals. It also tells apart
// all five outcomes of a matter, and what's for supper, since those change the words. But it
// ignores the order of the talks, which a Situation keeps. The walk checks Situation, so it mustn't
// use it.
fn story_state(day: Day) -> Text {
  lived = day.scenes()
  household = day.household()
  people = Who.all.map(who => {
    person = household.person(who)
    worn = person.wearing?.name else ""
    (person.plan, person.has_begun, person.place, person.is_seated, person.has_answered, worn)
  })

  said = Talk.all.filter(talk => household.said.has(talk))
  outcomes = Matter.all.map(matter => matter.outcome(lived))
  "{day.cat()} {people} {said} {outcomes} {supper_of(lived)}"
}

// Visits the day as each move leaves it.
pub fn each_move(visit: fn(Day)) { each_day(story_state, visit) }

// The same, but it follows every route by which this person can come to each state.
pub fn each_route(who: Who, visit: fn(Day)) {
  each_day(day => "{story_state(day)} {route(day, who)}", visit)
}

// What they did, and the words that it was told in, since a talk may have changed those.
fn route(day: Day, who: Who) -> List<(Errand, Deed, Text)> {
  day.scenes().map(scene => {
    act = scene.acts[Int(who)]
    (act.errand, act.deed, doing_in(scene, who) else "")
  })
}

// Makes every move from one day for each key.
fn each_day(key_of: fn(Day) -> Text, visit: fn(Day)) {
  var days: List<Day> = [Day.new()]
  for _ in 0..naps_in_a_day {
    var seen = Set<Text>(), later = List<Day>()
    for day in days {
      for spot in day.spots() {
        var next = copy day
        expect next.sleep(spot)
        visit(next)
        key = key_of(next)
        if not seen.has(key) {
          seen.add(key)
          later.push(next)
        }
      }
    }

    days = later
  }
}
