// The scenes from breakfast on, given the cat's spot in each half hour.
fn scenes(spots: List<Spot>) -> List<Scene> {
  var household = Household.at_breakfast(), lived = List<Scene>()
  for cat in spots {
    scene = Scene.new(household, cat)
    household = scene.after
    lived.push(scene)
  }

  lived
}

test "two people who are both in town don't talk" {
  scene = scenes([:basket, :basket])[1]
  expect scene.after.person(:ruth).place == :town and scene.after.person(:martin).place == :town
  expect not scene.after.are_alone(:job)
}

test "the coat sends Martin to Albert, and they have their talk once" {
  lived = scenes([:on(:coat), :on(:coat), :basket])
  expect lived.map(scene => scene.talks) == [[], [:bench], []]
  expect lived[2].after.who_is_in(:shed) == [:martin, :albert]
}

test "a talk waits for the one before it, and for a third person to leave" {
  var spots = List.filled(11, Spot.basket)
  spots[7] = :on(:letter)
  spots[8] = :on(:typewriter)
  unrehearsed = scenes(spots)[9]
  expect unrehearsed.after.are_alone(:job) and unrehearsed.talks.is_empty()

  spots[0] = :on(:coat)
  lived = scenes(spots)
  expect lived[9].talks == [:job]
  expect lived[10].after.who_is_in(:kitchen) == [:ruth, :martin, :albert]
  expect lived[10].talks.is_empty()
}
