// What can be put right by supper.
import ./matters { Matter }
import ./situations { Situation }

pub table Goal | label: Str {
  job          | "Martin's job"
  letter       | Matter.letter.label
  cello        | Matter.cello.label
  suitcase     | Matter.suitcase.label
  happy_ending | "a happy ending"
}

// A happy ending is all of these in one day.
pub const stakes: List<Goal> = [:job, :letter, :cello, :suitcase]

pub fn Goal.is_achieved(self, at_supper: Situation) -> Bool {
  has_owned_up = at_supper.household.said.has(:job)
  match self {
    :job => has_owned_up
    :letter => at_supper.put_right.has(:letter)
    :cello => at_supper.put_right.has(:cello)
    :suitcase => at_supper.put_right.has(:suitcase)
    :happy_ending => has_owned_up and Matter.all.all(matter => at_supper.put_right.has(matter))
  }
}
