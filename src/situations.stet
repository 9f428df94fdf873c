// All about a day so far that bears on how it can end. The six million days pass through only some
// eleven thousand situations, which is what makes it possible to look ahead.
import ./days { Day, spots_on_offer }
import ./house { Spot, supper_time }
import ./matters { Matter }
import ./scenes { Household, Scene }

// `put_right` has the matters that were talked over before any answer was given.
pub data Situation { cat: Spot, household: Household, put_right: List<Matter> }

pub fn Situation.of(day: Day) -> Situation {
  lived = day.scenes()
  put_right = Matter.all.filter(matter => matter.outcome(lived) is :told | :saved)
  Situation { cat: day.cat(), household: day.household(), put_right }
}

pub fn Situation.is_over(self) -> Bool { @household.time >= supper_time }

pub fn Situation.spots(self) -> List<Spot> {
  claim result.has(:basket)

  spots_on_offer(@household, @cat)
}

pub fn Situation.after_nap(self, spot: Spot) -> Situation {
  first = Scene.new(@household, spot)
  second = Scene.new(first.after, spot)
  put_right = Matter.all.filter(matter => {
    @put_right.has(matter) or is_told_in_time(matter, first) or is_told_in_time(matter, second)
  })

  Situation { cat: spot, household: second.after, put_right }
}

fn is_told_in_time(matter: Matter, scene: Scene) -> Bool {
  scene.talks.has(matter.talk) and not scene.after.person(matter.owner).has_answered
}
