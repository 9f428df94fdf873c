// Days that several modules' tests use, and how a player would type them.
import ./days { Day }
import ./house { Spot }

// The hour of each nap, on the face of the clock. It's typed out so as not to rely on the game.
pub const nap_hours = [8, 9, 10, 11, 12, 1, 2, 3, 4, 5]

// A day that begins with these naps.
pub fn begun_with(naps: List<Spot>) -> Day {
  var day = Day.new()
  for nap in naps { expect day.sleep(nap) }
  day
}

// A whole day that begins with these naps, and goes on in the basket.
pub fn whole_day(naps: List<Spot>) -> Day {
  var day = begun_with(naps)
  while not day.is_over() { expect day.sleep(:basket) }
  day
}

// A whole day in which each pick chooses among the spots on offer.
pub fn picked_day(picks: [u8; 10]) -> Day {
  var day = Day.new()
  for pick in picks {
    spots = day.spots()
    expect day.sleep(spots[Int(pick) % spots.size])
  }

  day
}

pub fn perfect_day() -> Day {
  whole_day([
    :on(:coat),
    :on(:newspaper),
    :on(:recipe_book),
    :on(:letter),
    :on(:typewriter),
    :on(:wireless),
    :on(:jigsaw),
    :on(:cardigan),
    :on(:cardigan),
    :on(:boots),
  ])
}

// The number that each of this day's naps had on its menu.
pub fn menu_numbers(day: Day) -> List<Text> {
  List.filled_by(day.naps.size, nap => {
    row = day.as_of(nap).spots().find(day.naps[nap]) else panic("the nap was on offer")
    "{row + 1}"
  })
}
