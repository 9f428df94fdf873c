import ./house { supper_time }

// Every errand that this person could come to, by any route.
fn possible_errands(who: Who) -> List<Errand> {
  var found: List<Errand> = [first_errand(who)], at = 0
  while at < found.size {
    errand = found[at]
    found.push_unique(errand.next)
    if need_of(errand) is some(need) { found.push_unique(need.fallback) }
    if second_try(errand) is some(retry) { found.push_unique(retry) }
    at += 1
  }

  found
}

test "every errand but supper belongs to exactly one person" {
  errand = each(Errand.all)
  owners = Who.all.count(who => possible_errands(who).has(errand))
  expect owners == if errand == :supper { 4 } else { 1 }
}

test "plans lead forward in time, and to supper only at the end of the day" {
  errand = each(Errand.all)
  if errand == :supper { return }
  expect errand.next.until > errand.until
  expect (errand.next == :supper) == (errand.until == supper_time)
  if need_of(errand) is some(need) and need.fallback == :supper {
    expect errand.until == supper_time
  }
}

test "no fallback needs the thing that it's a fallback for" {
  need = need_of(each(Errand.all)) else return
  expect need_of(need.fallback)?.thing != need.thing
}

test "every thing is wanted by somebody" {
  thing = each(Thing.all)
  expect Errand.all.any(errand => need_of(errand)?.thing == thing)
}
