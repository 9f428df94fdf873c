import ./days { NapCount }
import ./example_days { nap_hours, picked_day }
import ./house { Who }
import ./walk { each_move }

// What the game says to the last of these lines.
fn reply(lines: List<Text>) -> Text {
  var game = Game.new(), prose = ""
  for line in lines { prose = game.respond(line).prose() }
  prose
}

fn baskets(count: Int) -> List<Text> { List.filled(count, "basket") }

test "a nap is told, and the next hour's spots are offered" {
  prose = reply(["1"])
  expect prose.starts_with("You pull the coat")
  expect prose.contains("It's 9:00. The sun is in the kitchen.")
  expect prose.contains("4 the coat (stay)")
}

test "a spot that's out of reach is refused, with the reason" {
  expect reply(["letter"]) == "The letter would be in the study, and the sun isn't."
  expect reply(["ruth"]).starts_with("Ruth isn't sitting in the hall")
  expect reply(baskets(2) + ["newspaper"]).starts_with("Somebody has got the newspaper")
  expect reply(baskets(11)).starts_with("The sun has gone")
}

test "the tenth nap ends in supper" {
  expect not reply(baskets(9)).contains("Six o'clock.")
  expect reply(baskets(10)).contains("Six o'clock.")
}

test "what if can be asked only afterward, and as often as you like" {
  expect reply(["coat", "what if"]) == "It's too early to wonder. Ask after supper."
  day: List<Text> = ["coat"] + baskets(9)
  expect reply(day + ["what if"]).starts_with("Suppose that you had slept in the basket all day.")
  expect reply(day + ["what if 9", "what if"]) == reply(day + ["what if"])
}

test "a question that isn't answered is ignored at any time of day" {
  expect reply(baskets(each(0..=10)) + ["what if 2 only"]).starts_with("You ignore that")
}

test "without can be asked only afterward, and doesn't repeat the prompt" {
  expect reply(baskets(each(0..10)) + ["without 8"])
    == "It's too early to wonder. Ask after supper."
  expect reply(baskets(10) + ["without 2pm"])
    == "You did sleep in the basket at 2:00. This is what happened."
  expect reply(["coat"] + baskets(9) + ["without 8"]).ends_with("It doesn't bear thinking about.")
}

expect reply(["help"]).contains(" without 9 ")

test "the menu says who wants each spot" {
  expect reply(["look"]).contains("1 the coat wanted by Martin 2 the boots wanted by Albert")
  expect reply(baskets(2)).contains("Albert's knees Albert will want to get up")
}

test "listening takes no time" {
  expect reply(["listen"]).contains("Martin means to:")
  expect reply(["listen", "coat"]) == reply(["coat"])
  expect reply(baskets(10) + ["listen"]) == "Cutlery."
}

test "the day can be started over" {
  expect reply(baskets(10) + ["again", "coat"]) == reply(["coat"])
}

test "going back shows that hour's menu, even after supper" {
  expect reply(["coat", "back"]) == "You must have dreamt it. {reply(["look"])}"
  expect reply(baskets(10) + ["undo"]) == "You must have dreamt it. {reply(baskets(9) + ["look"])}"
  expect reply(["back"]) == "You haven't slept that far."
}

fn game_after(naps: [Spot]) -> Game {
  var game = Game.new()
  for nap in naps { _ = game.respond(spot_label(nap)) }
  expect game.day.naps == naps
  game
}

test "going back leaves the game that the earlier naps alone would have" (
  picks: [u8; 10],
  slept: NapCount,
) {
  naps = copy picked_day(picks).naps[..slept]
  played = game_after(naps)
  for kept, o_clock in nap_hours {
    var game = copy played
    answer = game.respond("back {o_clock}").prose()
    if kept < slept {
      var fresh = game_after(naps[..kept])
      expect game == fresh and answer == "You must have dreamt it. {fresh.respond("look").prose()}"
    } else {
      expect game == played and answer == "You haven't slept that far."
    }
  }
}

test "asking without leaves the game as it was" (picks: [u8; 10]) {
  played = game_after(picked_day(picks).naps[..each(3, 10)])
  var game = copy played
  for o_clock in 7..=18 {
    _ = game.respond("without {o_clock}")
    expect game == played
  }
}

test "a hint takes no time, and doesn't repeat the menu" {
  hint = each("hint", "hint all", "hint Nell")
  expect not reply([hint]).contains("Where will you sleep?")
  expect not reply(baskets(10) + [hint]).contains("The day is over.")
  expect reply([hint, "coat"]) == reply(["coat"])
}

test "help and the prompt after supper mention hint and back" {
  expect reply(["help"])
    .contains(each(" hint see ", " hint Ruth ", " hint all ", " back take ", " back 11 "))
  expect reply(baskets(10)).ends_with(`take a "hint", go "back", go round "again", or "quit".`)
}

test "any line gets an answer" (naps: u8, line: Text) {
  expect reply(baskets(Int(naps) % 11) + [line]) != ""
}

test "each row of every menu says what typing its number does, and who will mind" {
  set_time_limit(120s)
  each_move(day => {
    if day.is_over() { return }
    var game = Game { day }
    rows = game.respond("look").lines.filter(line => line.starts_with("  "))
    expect rows.size == day.spots().size
    for row in rows {
      (number, some(offer)) = row.trim().cut_text("  ") else panic("a row has a number")
      game = Game { day }
      _ = game.respond(number)
      expect game.day.naps.size == day.naps.size + 1
      note = offer.strip_prefix(spot_label(game.day.cat())) else panic("the row names its spot")
      expect note.contains("(stay)") == (game.day.cat() == day.cat())
      acts = game.day.scenes()
        .last_items(2)
        .flat_map(scene => scene.acts.filter(act => act.deed.is_obstacle()))
      expect Who.all.filter(who => note.contains(who.label))
        == Who.all.filter(who => acts.any(act => act.person.who == who))
    }
  })
}

test "the cat can stay wherever it is" {
  set_time_limit(120s)
  each_move(day => {
    if day.is_over() { return }
    var game = Game { day }
    _ = game.respond("stay")
    expect game.day.naps == day.naps + [day.naps[day.naps.size - 1]]
  })
}
