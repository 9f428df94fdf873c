fn typed(line: Str) -> Command {
  parse(line, [:on(:bread_bin), :knees(:albert), :basket], :basket)
}

test "a spot can be chosen by number, by name or in a sentence" {
  line = each("2", " 2. ", "knees", "Albert", "lap", "Sleep on Albert's knees!", "albert’s lap")
  expect typed(line) == :sleep(:knees(:albert))
}

test "every spot answers to its label, even when it's out of reach" {
  spot = each(every_spot())
  expect typed(spot_label(spot)) == :sleep(spot)
}

test "nonsense, and numbers that aren't on the menu, choose nothing" {
  line = each("0", "4", "-1", "1 2", "99999999999999999999", "the", "sleep", "coat boots", "猫")
  expect typed(line) == :unclear
}

test "of two pairs of knees, the player has to say whose" {
  expect parse("knees", [:knees(:ruth), :knees(:nell)], :basket) == :unclear
}

expect typed("stay") == :sleep(:basket) and typed("") == :look and typed("QUIT") == :quit
