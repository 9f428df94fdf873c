import ./house { supper_time }

// Every errand that this person could come to, by any route.
fn possible_errands(who: Who) -> List<Errand> {
  var found: List<Errand> = [first_errand(who)], at = 0
  while at < found.size {
    errand = found[at]
    found.push_unique(errand.next)
    for wanted in needs_of(errand) { found.push_unique(wanted.fallback) }
    if second_try(errand) is some(retry) { found.push_unique(retry) }
    at += 1
  }

  found
}

test "every errand but supper belongs to exactly one person" {
  errand = each(Errand.all)
  owners = Who.all.count(who => possible_errands(who).has(errand))
  expect owners == if errand == :supper { 4 } else { 1 }
}

test "plans lead forward in time, and to supper only at the end of the day" {
  errand = each(Errand.all)
  if errand == :supper { return }
  expect errand.next.until > errand.until
  expect (errand.next == :supper) == (errand.until == supper_time)
  if needs_of(errand).any(wanted => wanted.fallback == :supper) {
    expect errand.until == supper_time
  }
}

test "no fallback needs the thing that it's a fallback for" {
  expect needs_of(each(Errand.all)).all(wanted => not wanted.fallback.needs(wanted.thing))
}

test "every thing is wanted by somebody" {
  thing = each(Thing.all)
  expect Errand.all.any(errand => errand.needs(thing))
}
