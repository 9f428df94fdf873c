// Days that several modules' tests use.
import ./days { Day }
import ./house { Spot }

// A day that begins with these naps.
pub fn begun_with(naps: List<Spot>) -> Day {
  var day = Day.new()
  for nap in naps { expect day.sleep(nap) }
  day
}

// A whole day that begins with these naps, and goes on in the basket.
pub fn whole_day(naps: List<Spot>) -> Day {
  var day = begun_with(naps)
  while not day.is_over() { expect day.sleep(:basket) }
  day
}

// A whole day in which each pick chooses among the spots on offer.
pub fn picked_day(picks: [u8; 10]) -> Day {
  var day = Day.new()
  for pick in picks {
    spots = day.spots()
    expect day.sleep(spots[Int(pick) % spots.size])
  }

  day
}

pub fn perfect_day() -> Day {
  whole_day([
    :on(:coat),
    :on(:newspaper),
    :on(:recipe_book),
    :on(:letter),
    :on(:typewriter),
    :on(:wireless),
    :on(:jigsaw),
    :on(:cardigan),
    :on(:cardigan),
    :on(:boots),
  ])
}
