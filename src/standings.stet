// How a goal stands in the day that's being played: which nap settled it, or where to sleep next.
import ./days { Day, NapCount }
import ./goals { Goal }
import ./house { Spot }
import ./prospects { Chart, always_ends, always_ends_after }
import ./situations { Situation, a_situation_goes_on_as_its_day_does }

// `since` is the number of the nap that settled the goal. `spots` are those that wouldn't lose it.
pub type Standing = safe(since: NapCount) | lost(since: NapCount) | open(spots: List<Spot>)

spec fn is_open(goal: Goal, situation: Situation) -> Bool {
  not always_ends(situation, goal, achieved: true)
    and not always_ends(situation, goal, achieved: false)
}

spec fn would_lose(goal: Goal, situation: Situation, spot: Spot) -> Bool {
  always_ends_after(situation, spot, goal, achieved: false)
}

pub fn standing_of(goal: Goal, day: Day, edit chart: Chart) -> Standing {
  claim (result is :safe(_)) == always_ends(Situation.of(day), goal, achieved: true)
  claim (result is :lost(_)) == always_ends(Situation.of(day), goal, achieved: false)

  // It was settled by the first nap after which it was no longer open.
  claim if result is :safe(since) | :lost(since) {
    since < day.naps.size
      and not is_open(goal, Situation.of(day.as_of(since + 1)))
      and every nap in 0..since { is_open(goal, Situation.of(day.as_of(nap + 1))) }
  }

  // Just the spots on offer that wouldn't leave it lost are suggested, in menu order.
  claim if result is :open(spots) {
    spots == day.spots().filter(spot => not would_lose(goal, Situation.of(day), spot))
  }

  // Following the suggestions never leads to a dead end.
  claim if result is :open(spots) { not day.is_over() and not spots.is_empty() }

  now = Situation.of(day)
  match chart.prospect(goal, now) {
    :safe => :safe(settling_nap(goal, day, edit chart))
    :lost => :lost(settling_nap(goal, day, edit chart))
    :open => :open(harmless_spots(goal, now, edit chart))
  }
}

fn settling_nap(goal: Goal, day: Day, edit chart: Chart) -> NapCount {
  for nap in 0..day.naps.size {
    if chart.prospect(goal, Situation.of(day.as_of(nap + 1))) != :open { return nap }
  }

  panic("every goal is open at breakfast, so it took a nap to settle it")
}

fn harmless_spots(goal: Goal, now: Situation, edit chart: Chart) -> List<Spot> {
  claim result == now.spots().filter(spot => not would_lose(goal, now, spot))

  var harmless = List<Spot>()
  offered = now.spots()
  for spot in offered {
    if chart.prospect(goal, now.after_nap(spot)) != :lost { harmless.push(spot) }
  }

  harmless
}

// No choice of naps achieves a lost goal or misses a safe one. `whole` is any day that can be
// played.
pub proof fn a_settled_goal_ends_as_foretold(
  whole: Day,
  slept: NapCount,
  goal: Goal,
  achieved: Bool,
) {
  require whole.is_over() and Situation.of(whole) returns _
  require every nap in 0..whole.naps.size { could_be_slept(whole, nap) }
  decreases whole.naps.size - slept
  claim if always_ends(Situation.of(whole.as_of(slept)), goal, achieved) {
    goal.is_achieved(Situation.of(whole)) == achieved
  }

  if slept < whole.naps.size {
    before = whole.as_of(slept)
    after = whole.as_of(slept + 1)
    spot = whole.naps[slept]
    a_situation_goes_on_as_its_day_does(before, spot, after)
    now = Situation.of(before)
    prove not now.is_over() and now.spots().has(spot)
    a_settled_goal_ends_as_foretold(whole, slept + 1, goal, achieved)
  }
}

// The nap's spot was on offer, and working out its hour doesn't panic.
spec fn could_be_slept(day: Day, nap: NapCount) -> Bool {
  spot = day.naps.get(nap) else return false
  before = day.as_of(nap)
  Situation.of(before) returns _
    and before.spots() returns _
    and before.spots().has(spot)
    and Situation.of(before).after_nap(spot) returns _
}
