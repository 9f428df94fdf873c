// Walks through every situation that a player can bring about.
import ./days { Day, naps_in_a_day }
import ./errands { Errand }
import ./evening { supper_of }
import ./house { Who }
import ./matters { Matter }
import ./people { Deed }
import ./talks { Talk }
import ./telling { doing_in }

// Days with the same key go on in the same way, so it's enough to follow one of them.
fn situation(day: Day) -> Text {
  lived = day.scenes()
  household = day.household()
  people = Who.all.map(who => {
    person = household.person(who)
    worn = person.wearing?.name else ""
    (person.plan, person.has_begun, person.place, person.is_seated, person.has_answered, worn)
  })

  said = Talk.all.filter(talk => household.said.has(talk))
  outcomes = Matter.all.map(matter => matter.outcome(lived))
  "{day.cat()} {people} {said} {outcomes} {supper_of(lived)}"
}

pub fn each_situation(visit: fn(Day)) { each_day(situation, visit) }

// Visits each situation once for every route by which this person can come to it.
pub fn each_route(who: Who, visit: fn(Day)) {
  each_day(day => "{situation(day)} {route(day, who)}", visit)
}

// What they did, and the words that it was told in, since a talk may have changed those.
fn route(day: Day, who: Who) -> List<(Errand, Deed, Text)> {
  day.scenes().map(scene => {
    act = scene.acts[Int(who)]
    (act.errand, act.deed, doing_in(scene, who) else "")
  })
}

// Makes every move from one day for each key.
fn each_day(key_of: fn(Day) -> Text, visit: fn(Day)) {
  var days: List<Day> = [Day.new()]
  for _ in 0..naps_in_a_day {
    var seen = Set<Text>(), later = List<Day>()
    for day in days {
      for spot in day.spots() {
        var next = copy day
        expect next.sleep(spot)
        visit(next)
        key = key_of(next)
        if not seen.has(key) {
          seen.add(key)
          later.push(next)
        }
      }
    }

    days = later
  }
}
