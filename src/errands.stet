// Everyone's plans for the day, with what each errand needs and what they'd do instead.
import ./house { Place, Thing, Time, Who, hour }

// A thing that an errand can't do without, and the fallback for when the cat is in the way.
pub data Need { thing: Thing, fallback: Errand }

fn at(hours: Int, minutes: Int) -> Time { hours * hour + minutes }

// An errand lasts until its time, or for half an hour if it's begun later than that, and is
// followed by its `next`. The errands after each blank line are reached only because of the cat.
pub table Errand   | place: Place    | until: Time | next: Errand | is_seated: Bool = false {
  // Ruth
  porridge         | :room(:kitchen) | at(8, 30)   | :shopping
  shopping         | :town           | at(10, 0)   | :beds
  beds             | :room(:landing) | at(10, 30)  | :pie
  pie              | :room(:kitchen) | at(11, 30)  | :address
  address          | :room(:study)   | at(12, 0)   | :post
  post             | :town           | at(14, 0)   | :ironing
  ironing          | :room(:kitchen) | at(15, 0)   | :folding
  folding          | :room(:landing) | at(15, 30)  | :accounts
  accounts         | :room(:study)   | at(16, 0)   | :potatoes    | true
  potatoes         | :room(:kitchen) | at(17, 0)   | :milk
  milk             | :town           | at(17, 30)  | :gravy
  gravy            | :room(:kitchen) | at(18, 0)   | :supper

  larder           | :room(:kitchen) | at(9, 30)   | :beds
  onions           | :room(:shed)    | at(11, 30)  | :address
  oven             | :room(:kitchen) | at(14, 0)   | :ironing
  darning          | :room(:landing) | at(16, 0)   | :potatoes    | true
  tinned_milk      | :room(:shed)    | at(18, 0)   | :supper
  address_again    | :room(:study)   | at(17, 30)  | :last_post
  last_post        | :town           | at(18, 0)   | :supper

  // Martin
  train            | :town           | at(12, 0)   | :applications
  applications     | :room(:study)   | at(13, 30)  | :cricket     | true
  cricket          | :room(:parlour) | at(14, 0)   | :library     | true
  library          | :town           | at(16, 0)   | :changing
  changing         | :room(:landing) | at(16, 30)  | :mower
  mower            | :room(:shed)    | at(17, 0)   | :pub
  pub              | :town           | at(18, 0)   | :supper

  mackintosh       | :room(:shed)    | at(10, 0)   | :late_train
  late_train       | :town           | at(12, 0)   | :applications
  longhand         | :room(:kitchen) | at(13, 30)  | :cricket     | true
  transistor       | :room(:attic)   | at(15, 0)   | :library
  gutter           | :room(:attic)   | at(16, 0)   | :changing
  stove            | :room(:kitchen) | at(17, 0)   | :pub
  cutlery          | :room(:kitchen) | at(18, 0)   | :supper

  // Nell
  lie_in           | :room(:attic)   | at(8, 30)   | :scales
  scales           | :room(:parlour) | at(9, 0)    | :toast
  toast            | :room(:kitchen) | at(9, 30)   | :sums
  sums             | :room(:attic)   | at(11, 0)   | :essay
  essay            | :room(:study)   | at(12, 0)   | :posters     | true
  posters          | :room(:attic)   | at(13, 0)   | :sarabande
  sarabande        | :room(:parlour) | at(13, 30)  | :ceiling
  ceiling          | :room(:attic)   | at(14, 30)  | :polish
  polish           | :room(:parlour) | at(15, 0)   | :harbottles
  harbottles       | :town           | at(16, 30)  | :bath
  bath             | :room(:landing) | at(17, 0)   | :window
  window           | :room(:parlour) | at(18, 0)   | :supper      | true

  apples           | :room(:shed)    | at(10, 0)   | :sums
  puncture         | :room(:shed)    | at(12, 30)  | :posters
  harbottles_early | :town           | at(15, 0)   | :atlas
  atlas            | :room(:study)   | at(16, 30)  | :bath        | true
  sink             | :room(:kitchen) | at(18, 0)   | :supper
  polish_again     | :room(:parlour) | at(17, 0)   | :harbottles_late
  harbottles_late  | :town           | at(18, 0)   | :supper

  // Albert
  seedlings        | :room(:shed)    | at(9, 30)   | :crossword
  crossword        | :room(:kitchen) | at(10, 30)  | :pots        | true
  pots             | :room(:shed)    | at(13, 0)   | :lunch
  lunch            | :room(:kitchen) | at(14, 0)   | :sky         | true
  sky              | :room(:parlour) | at(14, 30)  | :doze        | true
  doze             | :room(:study)   | at(15, 30)  | :suit        | true
  suit             | :room(:landing) | at(16, 0)   | :fairlawns
  fairlawns        | :town           | at(17, 0)   | :lock_up
  lock_up          | :room(:shed)    | at(18, 0)   | :supper

  clock            | :room(:parlour) | at(9, 30)   | :crossword
  old_papers       | :room(:attic)   | at(10, 30)  | :pots
  biscuits         | :room(:study)   | at(14, 0)   | :sky         | true
  dishes           | :room(:kitchen) | at(15, 30)  | :suit
  tea              | :room(:kitchen) | at(17, 0)   | :lock_up     | true
  fire             | :room(:parlour) | at(18, 0)   | :supper
  suit_again       | :room(:landing) | at(17, 30)  | :fairlawns_late
  fairlawns_late   | :town           | at(18, 0)   | :supper

  // Everyone. The day ends before anyone begins it.
  supper           | :room(:kitchen) | at(19, 0)   | :supper      | true
}

fn needs(thing: Thing, fallback: Errand) -> Need? { Need { thing, fallback } }

pub table need_of(errand: Errand) -> Need? {
  :shopping         => needs(:bag, :larder)
  :pie              => needs(:recipe_book, :onions)
  :address          => needs(:letter, :oven)
  :folding          => needs(:laundry, :darning)
  :milk             => needs(:bag, :tinned_milk)
  :address_again    => needs(:letter, :gravy)
  :last_post        => needs(:bag, :supper)
  :train            => needs(:coat, :mackintosh)
  :applications     => needs(:typewriter, :longhand)
  :cricket          => needs(:wireless, :transistor)
  :library          => needs(:coat, :gutter)
  :changing         => needs(:cardigan, :stove)
  :pub              => needs(:coat, :cutlery)
  :scales           => needs(:cello, :toast)
  :toast            => needs(:bread_bin, :apples)
  :essay            => needs(:homework, :puncture)
  :sarabande        => needs(:music, :harbottles_early)
  :polish           => needs(:cello, :atlas)
  :harbottles       => needs(:cello, :atlas)
  :harbottles_early => needs(:cello, :atlas)
  :bath             => needs(:laundry, :sink)
  :polish_again     => needs(:cello, :sink)
  :harbottles_late  => needs(:cello, :sink)
  :seedlings        => needs(:boots, :clock)
  :crossword        => needs(:newspaper, :old_papers)
  :lunch            => needs(:bread_bin, :biscuits)
  :sky              => needs(:jigsaw, :dishes)
  :suit             => needs(:suitcase, :tea)
  :lock_up          => needs(:boots, :fire)
  :suit_again       => needs(:suitcase, :fire)
  :fairlawns_late   => needs(:boots, :supper)
  else              => none
}

pub table first_errand(who: Who) -> Errand {
  :ruth   => :porridge
  :martin => :train
  :nell   => :lie_in
  :albert => :seedlings
}

// Ruth, Nell and Albert each owe somebody in town an answer today. These errands deliver it.
pub fn Errand.gives_answer(self) -> Bool {
  self is :post | :last_post | :harbottles | :harbottles_early | :harbottles_late | :fairlawns
    | :fairlawns_late
}

// Late in the day, someone who still owes their answer has a second try in place of this errand.
pub table second_try(errand: Errand) -> Errand? {
  :milk    => :address_again
  :bath    => :polish_again
  :lock_up => :suit_again
  else     => none
}
