// Everyone's plans for the day, with what each errand needs and what they'd do instead.
import ./house { Place, Thing, Time, Who, hour }

// A thing that an errand can't do without, and the fallback for when the cat is in the way.
pub data Need { thing: Thing, fallback: Errand }

fn at(hours: Int, minutes: Int) -> Time { hours * hour + minutes }

// An errand lasts until its time, or for half an hour if it's begun later than that, and is
// followed by its `next`. The errands after each blank line are reached only because of the cat.
pub table Errand   | place: Place    | until: Time | next: Errand | is_seated: Bool = false {
  // Ruth
  porridge         | :room(:kitchen) | at(8, 30)   | :shopping
  shopping         | :town           | at(10, 0)   | :beds
  beds             | :room(:landing) | at(10, 30)  | :pie
  pie              | :room(:kitchen) | at(11, 30)  | :address
  address          | :room(:study)   | at(12, 0)   | :post
  post             | :town           | at(14, 0)   | :ironing
  ironing          | :room(:kitchen) | at(15, 0)   | :folding
  folding          | :room(:landing) | at(15, 30)  | :accounts
  accounts         | :room(:study)   | at(16, 0)   | :potatoes    | true
  potatoes         | :room(:kitchen) | at(17, 0)   | :milk
  milk             | :town           | at(17, 30)  | :gravy
  gravy            | :room(:kitchen) | at(18, 0)   | :supper

  larder           | :room(:kitchen) | at(9, 30)   | :beds
  onions           | :room(:shed)    | at(11, 30)  | :address
  oven             | :room(:kitchen) | at(14, 0)   | :ironing
  darning          | :room(:landing) | at(16, 0)   | :potatoes    | true
  tinned_milk      | :room(:shed)    | at(18, 0)   | :supper
  address_again    | :room(:study)   | at(17, 30)  | :last_post
  last_post        | :town           | at(18, 0)   | :supper

  // Martin
  train            | :town           | at(12, 0)   | :applications
  applications     | :room(:study)   | at(13, 30)  | :cricket     | true
  cricket          | :room(:parlour) | at(14, 0)   | :library     | true
  library          | :town           | at(16, 0)   | :changing
  changing         | :room(:landing) | at(16, 30)  | :mower
  mower            | :room(:shed)    | at(17, 0)   | :pub
  pub              | :town           | at(18, 0)   | :supper

  mackintosh       | :room(:shed)    | at(10, 0)   | :late_train
  late_train       | :town           | at(12, 0)   | :applications
  longhand         | :room(:kitchen) | at(13, 30)  | :cricket     | true
  transistor       | :room(:attic)   | at(15, 0)   | :library
  gutter           | :room(:attic)   | at(16, 0)   | :changing
  stove            | :room(:kitchen) | at(17, 0)   | :pub
  cutlery          | :room(:kitchen) | at(18, 0)   | :supper

  // Nell
  lie_in           | :room(:attic)   | at(8, 30)   | :scales
  scales           | :room(:parlour) | at(9, 0)    | :toast
  toast            | :room(:kitchen) | at(9, 30)   | :sums
  sums             | :room(:attic)   | at(11, 0)   | :essay
  essay            | :room(:study)   | at(12, 0)   | :posters     | true
  posters          | :room(:attic)   | at(13, 0)   | :sarabande
  sarabande        | :room(:parlour) | at(13, 30)  | :ceiling
  ceiling          | :room(:attic)   | at(14, 30)  | :polish
  polish           | :room(:parlour) | at(15, 0)   | :harbottles
  harbottles       | :town           | at(16, 30)  | :bath
  bath             | :room(:landing) | at(17, 0)   | :window
  window           | :room(:parlour) | at(18, 0)   | :supper      | true

  apples           | :room(:shed)    | at(10, 0)   | :sums
  puncture         | :room(:shed)    | at(12, 30)  | :posters
  harbottles_early | :town           | at(15, 0)   | :atlas
  atlas            | :room(:study)   | at(16, 30)  | :bath        | true
  sink             | :room(:kitchen) | at(18, 0)   | :supper
  polish_again     | :room(:parlour) | at(17, 0)   | :harbottles_late
  harbottles_late  | :town           | at(18, 0)   | :supper

  // Albert
  seedlings        | :room(:shed)    | at(9, 30)   | :crossword
  crossword        | :room(:kitchen) | at(10, 30)  | :pots        | true
  pots             | :room(:shed)    | at(13, 0)   | :lunch
  lunch            | :room(:kitchen) | at(14, 0)   | :sky         | true
  sky              | :room(:parlour) | at(14, 30)  | :doze        | true
  doze             | :room(:study)   | at(15, 30)  | :suit        | true
  suit             | :room(:landing) | at(16, 0)   | :fairlawns
  fairlawns        | :town           | at(17, 0)   | :lock_up
  lock_up          | :room(:shed)    | at(18, 0)   | :supper

  clock            | :room(:parlour) | at(9, 30)   | :crossword
  old_papers       | :room(:attic)   | at(10, 30)  | :pots
  biscuits         | :room(:study)   | at(14, 0)   | :sky         | true
  dishes           | :room(:kitchen) | at(15, 30)  | :suit
  tea              | :room(:kitchen) | at(17, 0)   | :lock_up     | true
  fire             | :room(:parlour) | at(18, 0)   | :supper
  suit_again       | :room(:landing) | at(17, 30)  | :fairlawns_late
  fairlawns_late   | :town           | at(18, 0)   | :supper

  // Everyone. The day ends before anyone begins it.
  supper           | :room(:kitchen) | at(19, 0)   | :supper      | true
}

fn need(thing: Thing, fallback: Errand) -> Need { Need { thing, fallback } }

// Someone who gives an errand up under the cat turns to the first of its fallbacks.
pub fn needs_of(errand: Errand) -> [Need] { needs_by_errand[Int(errand)] }

// Every act asks for these, so the lists are made just once.
const needs_by_errand: List<List<Need>> = Errand.all.map(list_needs)

table list_needs(errand: Errand) -> List<Need> {
  :shopping         => [need(:bag, :larder)]
  :pie              => [need(:recipe_book, :onions)]
  :address          => [need(:letter, :oven)]
  :post             => [need(:bag, :oven)]
  :folding          => [need(:laundry, :darning)]
  :milk             => [need(:bag, :tinned_milk)]
  :address_again    => [need(:letter, :gravy)]
  :last_post        => [need(:bag, :supper)]
  :train            => [need(:coat, :mackintosh)]
  :applications     => [need(:typewriter, :longhand)]
  :cricket          => [need(:wireless, :transistor)]
  :library          => [need(:coat, :gutter)]
  :changing         => [need(:cardigan, :stove)]
  :pub              => [need(:coat, :cutlery)]
  :scales           => [need(:cello, :toast)]
  :toast            => [need(:bread_bin, :apples)]
  :essay            => [need(:homework, :puncture)]
  :sarabande        => [need(:music, :harbottles_early), need(:cello, :ceiling)]
  :polish           => [need(:cello, :atlas)]
  :harbottles       => [need(:cello, :atlas)]
  :harbottles_early => [need(:cello, :atlas)]
  :bath             => [need(:laundry, :sink)]
  :polish_again     => [need(:cello, :sink)]
  :harbottles_late  => [need(:cello, :sink)]
  :seedlings        => [need(:boots, :clock)]
  :crossword        => [need(:newspaper, :old_papers)]
  :pots             => [need(:boots, :lunch)]
  :lunch            => [need(:bread_bin, :biscuits)]
  :sky              => [need(:jigsaw, :dishes)]
  :suit             => [need(:suitcase, :tea)]
  :fairlawns        => [need(:boots, :tea)]
  :lock_up          => [need(:boots, :fire)]
  :suit_again       => [need(:suitcase, :fire)]
  :fairlawns_late   => [need(:boots, :supper)]
  else              => []
}

pub fn Errand.needs(self, thing: Thing) -> Bool {
  needs_of(self).any(wanted => wanted.thing == thing)
}

// What an errand leaves somebody wearing until supper. Anything else is put back when it ends.
pub table put_on_by(errand: Errand) -> Thing? {
  :changing => :cardigan
  else      => none
}

pub table first_errand(who: Who) -> Errand {
  :ruth   => :porridge
  :martin => :train
  :nell   => :lie_in
  :albert => :seedlings
}

// Ruth, Nell and Albert each owe somebody in town an answer today. These errands deliver it.
pub fn Errand.gives_answer(self) -> Bool {
  self is :post | :last_post | :harbottles | :harbottles_early | :harbottles_late | :fairlawns
    | :fairlawns_late
}

// Late in the day, someone who still owes their answer has a second try in place of this errand.
pub table second_try(errand: Errand) -> Errand? {
  :milk    => :address_again
  :bath    => :polish_again
  :lock_up => :suit_again
  else     => none
}
