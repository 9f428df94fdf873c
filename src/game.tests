// What the game says to the last of these lines.
fn reply(lines: List<Text>) -> Text {
  var game = Game.new(), prose = ""
  for line in lines { prose = game.respond(line).prose() }
  prose
}

fn baskets(count: Int) -> List<Text> { List.filled(count, "basket") }

test "a nap is told, and the next hour's spots are offered" {
  prose = reply(["1"])
  expect prose.starts_with("You pull the coat")
  expect prose.contains("It's 9:00. The sun is in the kitchen.")
  expect prose.contains("4 the coat (stay)")
}

test "a spot that's out of reach is refused, with the reason" {
  expect reply(["letter"]) == "The letter would be in the study, and the sun isn't."
  expect reply(["ruth"]).starts_with("Ruth isn't sitting in the hall")
  expect reply(baskets(2) + ["newspaper"]).starts_with("Somebody has got the newspaper")
  expect reply(baskets(11)).starts_with("The sun has gone")
}

test "the tenth nap ends in supper" {
  expect not reply(baskets(9)).contains("Six o'clock.")
  expect reply(baskets(10)).contains("Six o'clock.")
}

test "what if can be asked only afterward, and as often as you like" {
  expect reply(["coat", "what if"]) == "It's too early to wonder. Ask after supper."
  day: List<Text> = ["coat"] + baskets(9)
  expect reply(day + ["what if"]).starts_with("Suppose that you had slept in the basket all day.")
  expect reply(day + ["what if 9", "what if"]) == reply(day + ["what if"])
}

test "the menu says who wants each spot" {
  expect reply(["look"]).contains("1 the coat wanted by Martin 2 the boots wanted by Albert")
  expect reply(baskets(2)).contains("Albert's knees Albert will want to get up")
}

test "listening takes no time" {
  expect reply(["listen"]).contains("Martin means to:")
  expect reply(["listen", "coat"]) == reply(["coat"])
  expect reply(baskets(10) + ["listen"]) == "Cutlery."
}

test "the day can be started over" {
  expect reply(baskets(10) + ["again", "coat"]) == reply(["coat"])
}

test "any line gets an answer" (naps: u8, line: Text) {
  expect reply(baskets(Int(naps) % 11) + [line]) != ""
}
