// Three people are about to give something up for the others' sake, without telling them.
import ./house { Who }
import ./scenes { Scene }
import ./talks { Talk }

// Each is saved if its talk comes before its owner goes to town with their answer.
pub table Matter | owner: Who | talk: Talk | label: Str {
  letter         | :ruth      | :offer     | "Ruth's letter"
  cello          | :nell      | :park      | "Nell's cello"
  suitcase       | :albert    | :burden    | "Albert's suitcase"
}

pub type Outcome =
  | given_up
  | told_too_late  // It was given up, and they talked afterward.
  | put_off        // There's been no answer and no talk.
  | told           // They talked, but there's been no answer yet.
  | saved

pub fn Matter.outcome(self, lived: [Scene]) -> Outcome {
  // Nothing is lost or saved without an answer, and nobody is told without the talk.
  claim (result is :given_up | :told_too_late | :saved)
    == any scene in lived { scene.after.person(@owner).has_answered }

  claim (result is :told_too_late | :told | :saved) == any scene in lived { scene.talks.has(@talk) }

  // A talk is too late just if the answer had gone before it.
  claim if result is :told_too_late | :told | :saved {
    any scene in lived {
      scene.talks.has(@talk)
        and scene.after.person(@owner).has_answered == (result == :told_too_late)
    }
  }

  is_answered = lived.any(scene => scene.after.person(@owner).has_answered)
  talk = lived.first_where(scene => scene.talks.has(@talk)) else {
    return if is_answered { :given_up } else { :put_off }
  }

  if talk.after.person(@owner).has_answered {
    :told_too_late
  } else if is_answered {
    :saved
  } else {
    :told
  }
}

pub fn Outcome.is_put_right(self) -> Bool {
  // Other claims rely on this: a matter is put right unless it's lost or merely put off.
  claim result == (self is not :given_up | :told_too_late | :put_off)

  self is :told | :saved
}

pub fn Outcome.is_lost(self) -> Bool { self is :given_up | :told_too_late }

// Martin's job isn't a Matter, since he owes no answer. It's put right once he has told Ruth.
pub fn has_martin_owned_up(said: [Talk]) -> Bool { said.has(:job) }
