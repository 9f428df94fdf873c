import ./house { breakfast_time, hour }

// One person's acts from breakfast on, given the cat's spot in each half hour.
fn acts(who: Who, spots: List<Spot>) -> List<Act> {
  var person = Person.at_breakfast(who), done = List<Act>()
  for at, cat in spots {
    act = person.act(breakfast_time + at * half_hour, cat)
    person = act.person
    done.push(act)
  }

  done
}

fn basket_until(o_clock: Int) -> List<Spot> {
  List.filled((o_clock * hour - breakfast_time) / half_hour, Spot.basket)
}

test "Martin goes out in his coat, and keeps it" {
  done = acts(:martin, [:basket, :basket])
  expect done.map(act => act.deed) == [:begins, :carries_on]
  expect done[1].person.place == :town
  expect done[1].person.has_got(:coat) and not done[1].person.has_got(:boots)
}

test "Martin has the cardigan from when he changes into it until supper" {
  var spots = basket_until(18)
  expect acts(:martin, spots).map(act => act.person.has_got(:cardigan))
    == List.filled(16, false) + List.filled(4, true)
  spots[16] = :on(:cardigan)
  expect not acts(:martin, spots).any(act => act.person.has_got(:cardigan))
}

test "a cat on the coat sends Martin to the shed, even if it then gets off" {
  done = acts(:martin, [:on(:coat), :basket])
  expect done[0].deed == :finds_cat(:coat)
  expect done.map(act => act.person.place) == [:room(:hall), :room(:shed)]
}

test "Albert finishes his crossword under the cat, is held, and then goes to his pots late" {
  done = acts(:albert, basket_until(10) + [:knees(:albert), :knees(:albert), :basket])
  expect done[4..].map(act => (act.errand, act.deed))
    == [(:crossword, :carries_on), (:pots, :is_held), (:pots, :begins)]
  expect done[5].person.place == :room(:kitchen)
}

test "someone who's held until an errand's time is up falls back" {
  done = acts(:martin, basket_until(14) + List.filled(4, Spot.knees(:martin)))
  expect done[14].person.plan == :library
  expect done[15].person.plan == :gutter
}

test "Ruth has a second try at the letter only if she missed the first" {
  var spots = basket_until(18)
  expect acts(:ruth, spots)[18].errand == :milk
  spots[7] = :on(:letter)
  expect acts(:ruth, spots)[18..].map(act => act.errand) == [:address_again, :last_post]
}

test "someone who's held past an errand with no fallback moves on, to a second try if one is due" {
  var spots = basket_until(16) + List.filled(2, Spot.knees(:ruth))
  expect acts(:ruth, spots)[17].person.plan == :milk
  spots[7] = :on(:letter)
  expect acts(:ruth, spots)[17].person.plan == :address_again
}

test "someone who's held when they meant to take their answer to town still owes it" {
  done = acts(
    :albert,
    basket_until(16) + List.filled(2, Spot.knees(:albert)) + List.filled(3, Spot.basket),
  )
  expect done[16..].map(act => (act.errand, act.person.has_answered)) == [
    (:fairlawns, false),
    (:fairlawns, false),
    (:tea, false),
    (:suit_again, false),
    (:fairlawns_late, true),
  ]
}
