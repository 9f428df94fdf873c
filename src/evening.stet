// Supper, and how the day has left everyone.
import ./days { Day, naps_in_a_day }
import ./errands { Errand }
import ./matters { Matter, Outcome, has_martin_owned_up }
import ./page { Page }
import ./scenes { Scene }
import ./sunshine { hours_of_sun }
import ./talks { Talk }

pub table Supper | label: Str   | line: Str {
  fish_pie       | "fish pie"   | "Supper is fish pie. You are given the skin, which is the point of it."
  chowder        | "fish soup"  | "Supper is soup, with the fish in it. You are given the skin."
  turnip_pie     | "turnip pie" | "Supper is turnip pie. There is no fish. Somebody is to blame."
  onion_soup     | "onion soup" | "Supper is onion soup. There is no fish, and you will be taking it further."
}

pub fn supper_of(lived: [Scene]) -> Supper {
  match (was_done(:shopping, lived), was_done(:pie, lived)) {
    (true, true) => :fish_pie
    (true, false) => :chowder
    (false, true) => :turnip_pie
    (false, false) => :onion_soup
  }
}

fn was_done(errand: Errand, lived: [Scene]) -> Bool {
  lived.any(scene => scene.acts.any(act => act.errand == errand and act.deed == :begins))
}

pub fn tell_evening(edit page: Page, day: Day) {
  require day.is_over()

  lived = day.scenes()
  said = day.household().said
  page.paragraph("Six o'clock. You wake, of your own accord. {supper_of(lived).line}")
  page.paragraph(martin_line(said))
  for matter in Matter.all { page.paragraph(outcome_line(matter, matter.outcome(lived))) }
  page.paragraph(closing_line(lived, said))
  page.paragraph(
    "They had {said.size} of the {Talk.all.size} conversations that they were avoiding. You had {hours_of_sun(lived)} of the {naps_in_a_day} hours of sun, which is the figure that matters."
  )
}

fn martin_line(said: [Talk]) -> Str {
  if has_martin_owned_up(said) {
    "Martin has two helpings. He hasn't set his alarm."
  } else if said.has(:bench) or said.has(:park) {
    "Martin says that the office was busy, and is kicked under the table."
  } else {
    "Martin says that the office was busy. On Monday it will be busy again."
  }
}

table outcome_line(matter: Matter, outcome: Outcome) -> Str {
  :letter   | :given_up      => "Ruth answered her letter before she had talked it over with Martin. Somebody else will count the limpets."
  :letter   | :told_too_late => "Ruth said no to the marine station. Martin wants to know how hard it can be to get into a pillar box."
  :letter   | :put_off       => "Ruth hasn't answered her letter, or mentioned it. There's a post tomorrow."
  :letter   | :told          => "Ruth hasn't answered her letter, but Martin has put a stamp beside her plate."
  :letter   | :saved         => "Ruth is going to Skerra, and so is the furniture. It is an island. It is surrounded by fish."
  :cello    | :given_up      => "Nell has hidden nine hundred pounds in the tea caddy. She says that she's gone off the cello."
  :cello    | :told_too_late => "The cello is in Harbottle's window. Martin means to be outside at nine, with the envelope."
  :cello    | :put_off       => "Nell still has her cello, and doesn't look at it. Harbottle's opens on Saturdays."
  :cello    | :told          => "The cello never left the house, and now it isn't going to."
  :cello    | :saved         => "Nell has a new A string, and intends to use it. Not everything can go your way."
  :suitcase | :given_up      => "Albert is leaving on Sunday, and hasn't said. It's the best lap in the house."
  :suitcase | :told_too_late => "Albert has signed for the room at Fairlawns. Ruth is reading the small print, with a knife in her hand."
  :suitcase | :put_off       => "Albert's suitcase is still packed, and he is still here. He passes the salt before anyone asks."
  :suitcase | :told          => "Albert never got to Fairlawns. They can work it out for themselves. Ruth has confiscated the suitcase."
  :suitcase | :saved         => "Albert is staying with the family. He takes the soft middle slice of the loaf."
}

fn closing_line(lived: [Scene], said: [Talk]) -> Str {
  if Matter.all.all(matter => matter.outcome(lived).is_put_right()) {
    "Everybody talks at once. Afterward Nell plays, with the door open, and Albert stays in the room. \"And that cat,\" says Ruth, \"has done nothing all day.\""
  } else if said.size > 2 {
    "Some of them can look at each other now. It makes no difference to the plates."
  } else {
    "Everybody asks how everybody's day was. Everybody's day was fine."
  }
}
