// What can be put right by supper: Martin's job, each of the three matters, or all four at once.
import ./matters { Matter, has_martin_owned_up }
import ./situations { Situation }

pub table Goal | label: Str {
  job          | "Martin's job"
  letter       | Matter.letter.label
  cello        | Matter.cello.label
  suitcase     | Matter.suitcase.label
  happy_ending | "a happy ending"
}

// A happy ending is all of these in one day.
pub const stakes: List<Goal> = [:job, :letter, :cello, :suitcase]

pub fn Goal.is_achieved(self, at_supper: Situation) -> Bool {
  has_owned_up = has_martin_owned_up(at_supper.household.said)
  match self {
    :job => has_owned_up
    :letter => at_supper.put_right.has(:letter)
    :cello => at_supper.put_right.has(:cello)
    :suitcase => at_supper.put_right.has(:suitcase)
    :happy_ending => has_owned_up and Matter.all.all(matter => at_supper.put_right.has(matter))
  }
}
