// These take hints as a player would, using only what's typed and printed.
import ./days { NapCount }
import ./example_days { menu_numbers, picked_day }
import ./game { Game }

// The spots in the answer to a hint. If it leaves the choice free, that's the whole menu.
fn spots_allowed(edit game: Game, subject: Str) -> List<Text> {
  answer = game.respond("hint {subject}").prose()
  if answer.cut_text(", try ") is (_, some(spots)) {
    return spots.replace(" or ", ",").split(',').map(spot => copy spot)
  }

  expect answer.ends_with("anywhere will do this hour.") or answer.starts_with("Nothing more")
  game.day.spots().map(spot_label)
}

// What to ask about, and what the evening says if it was put right.
const good_news: List<(Str, List<Str>)> = [
  ("Martin", ["hasn't set his alarm"]),
  ("Ruth", ["put a stamp", "is going to Skerra"]),
  ("Nell", ["never left the house", "has a new A string"]),
  ("Albert", ["confiscated", "staying with the family"]),
  ("all", ["Everybody talks at once"]),
]

test "after any start, doing as the hints say puts a goal right" (
  start: [u8; 10],
  slept: NapCount,
  picks: [u8; 10],
  goal: Goal,
) {
  set_time_limit(120s)
  (subject, endings) = good_news[Int(goal)]
  var game = Game.new(), latest = ""
  for line in menu_numbers(picked_day(start).as_of(slept)) { latest = game.respond(line).prose() }

  if game.respond("hint {subject}").prose().cut_text("(Try ") is (_, some(way_back)) {
    expect game.respond(way_back).prose().starts_with("You must have dreamt it.")
  }

  for pick in picks[game.day.naps.size..] {
    spots = spots_allowed(edit game, subject)
    latest = game.respond(spots[Int(pick) % spots.size]).prose()
  }

  expect game.day.is_over() and endings.any(ending => latest.contains(ending))
}
