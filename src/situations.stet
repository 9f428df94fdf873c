// All about a day so far that bears on how it can end. The six million days pass through only some
// eleven thousand situations, which is what makes it possible to look ahead.
import ./days { Day, days_differ_only_through_the_cat, no_talk_is_repeated }
import ./house { Spot, supper_time }
import ./matters { Matter }
import ./scenes { Household, Scene }
import ./spots { spots_on_offer }

// `put_right` has the matters that were talked over before any answer was given.
pub data Situation { cat: Spot, household: Household, put_right: List<Matter> }

spec fn in_order(matters: [Matter]) -> [Matter] { Matter.all.filter(matter => matters.has(matter)) }

pub fn Situation.of(day: Day) -> Situation {
  claim result.cat == day.cat() and result.household == day.household()
  claim result.is_over() == day.is_over() and result.spots() == day.spots()
  claim every matter: Matter {
    result.put_right.has(matter) == matter.outcome(day.scenes()).is_put_right()
  }

  claim result.put_right == in_order(result.put_right)

  lived = day.scenes()
  put_right = Matter.all.filter(matter => matter.outcome(lived).is_put_right())
  Situation { cat: day.cat(), household: day.household(), put_right }
}

pub fn Situation.is_over(self) -> Bool { @household.time >= supper_time }

pub fn Situation.spots(self) -> List<Spot> {
  claim result.has(:basket)

  spots_on_offer(@household, @cat)
}

pub fn Situation.after_nap(self, spot: Spot) -> Situation {
  claim result.put_right == in_order(result.put_right)

  first = Scene.new(@household, spot)
  second = Scene.new(first.after, spot)
  put_right = Matter.all.filter(matter => {
    @put_right.has(matter) or is_told_in_time(matter, first) or is_told_in_time(matter, second)
  })

  Situation { cat: spot, household: second.after, put_right }
}

fn is_told_in_time(matter: Matter, scene: Scene) -> Bool {
  scene.talks.has(matter.talk) and not scene.after.person(matter.owner).has_answered
}

// Looking ahead from a situation gives just what sleeping would, however the situation came about.
pub proof fn a_situation_goes_on_as_its_day_does(day: Day, spot: Spot, later: Day) {
  require later.naps == day.naps + [spot]
  claim if Situation.of(day) returns now
      and Situation.of(later) returns next
      and now.after_nap(spot) returns foreseen {
    foreseen == next
  }

  if day.scenes() returns lived and later.scenes() returns longer {
    a_nap_adds_two_scenes(day, spot, later)
    first = longer[lived.size]
    second = longer[lived.size + 1]
    now = Situation.of(day)
    foreseen = now.after_nap(spot)
    next = Situation.of(later)
    prove every matter: Matter {
      next.put_right.has(matter)
        == (now.put_right.has(matter)
          or is_told_in_time(matter, first)
          or is_told_in_time(matter, second))
    } by {
      put_right_if_told_in_time(day, matter)
      put_right_if_told_in_time(later, matter)
    }

    prove foreseen.put_right == next.put_right
  }
}

proof fn a_nap_adds_two_scenes(day: Day, spot: Spot, later: Day) {
  require later.naps == day.naps + [spot]
  claim if day.scenes() returns lived and later.scenes() returns longer {
    longer == lived + [longer[lived.size], longer[lived.size + 1]]
      and longer[lived.size] == Scene.new(day.household(), spot)
      and longer[lived.size + 1] == Scene.new(longer[lived.size].after, spot)
  }

  if day.scenes() returns lived and later.scenes() returns longer {
    prove every half in 0..lived.size { lived[half] == longer[half] } by {
      days_differ_only_through_the_cat(day, later, half)
    }
  }
}

proof fn put_right_if_told_in_time(day: Day, matter: Matter) {
  claim if day.scenes() returns lived {
    matter.outcome(lived).is_put_right() == any scene in lived { is_told_in_time(matter, scene) }
  }

  if day.scenes() returns lived {
    prove every later in 0..lived.size, earlier in 0..later {
      not (lived[earlier].talks.has(matter.talk) and lived[later].talks.has(matter.talk))
    } by {
      no_talk_is_repeated(day, matter.talk, earlier, later)
    }
  }
}
