// What the cat has to say about the places where it sleeps, and about those who find it there.
import ./house { Spot, Thing, Who }

pub fn spot_label(spot: Spot) -> Text {
  match spot {
    :basket => "the basket"
    :on(thing) => thing.label
    :knees(who) => "{who.label}'s knees"
  }
}

pub fn settling_line(spot: Spot) -> Str {
  match spot {
    :basket => "You get into the basket. It was bought for you, but it's otherwise sound."
    :on(thing) => settling_on(thing)
    :knees(who) => settling_on_knees(who)
  }
}

table settling_on(thing: Thing) -> Str {
  :coat        => "You pull the coat off its chair and lie in it. It smells of park bench."
  :boots       => "You pour yourself into one boot, and put the remainder on the other."
  :bag         => "You get into the shopping bag. It remembers haddock."
  :bread_bin   => "You settle on the bread bin, in the shape of a loaf."
  :newspaper   => "You lie on the newspaper, and the news stops."
  :recipe_book => "You lie on the recipe book, at the page with the most stains."
  :letter      => "You lie on the letter. It's thick paper, and has been handled a great deal."
  :homework    => "You lie on the homework, covering Bohemia."
  :typewriter  => "You subside onto the typewriter. It says \"fjjjjjk\"."
  :music       => "You lie on the sheet music. It's the only way to enjoy Bach."
  :wireless    => "You lie on the wireless, with one leg down over the dial."
  :jigsaw      => "You lie on the jigsaw. It's a harbour, or it was."
  :cello       => "You stretch out along the cello case, which is nearly long enough."
  :laundry     => "You lie on the clean laundry, choosing the darkest item."
  :suitcase    => "You lie on the suitcase. Nothing good has ever followed a suitcase."
  :cardigan    => "You knead the cardigan until it submits."
}

table settling_on_knees(who: Who) -> Str {
  :ruth   => "You climb onto Ruth's knees. She has things to do. She had things to do."
  :martin => "You climb onto Martin's knees. They're sharp, and they have been jiggling for weeks."
  :nell   => "You climb onto Nell's knees. She whispers \"oh no\", and keeps very still."
  :albert => "You climb onto Albert's knees. He has had eighty years to get them right."
}

// Follows a sentence such as "Martin comes for the coat."
pub table refusal_line(thing: Thing) -> Str {
  :coat        => "He lifts one sleeve, sees your ear move, and lays it down again."
  :boots       => "He contemplates you for some time, in his socks."
  :bag         => "It weighs eleven pounds and is breathing. She lets go of the handles."
  :bread_bin   => "The bread is four inches away, and might as well be in Peru."
  :newspaper   => "He can see 7 down and part of 12 across. The rest is fur."
  :recipe_book => "She can read \"take two\" and \"until golden\". You are the method."
  :letter      => "She tries a corner. You put a paw on it, without waking."
  :homework    => "She has waited all her life for an excuse as good as this."
  :typewriter  => "He says \"Now, look here.\" You don't."
  :music       => "All she can see is a rest. You are observing it."
  :wireless    => "The knob is somewhere under your stomach. He knows better."
  :jigsaw      => "The sky is under you, where it belongs."
  :cello       => "She undoes one buckle. You sigh. She does it up again."
  :laundry     => "It is no longer laundry. It is a bed."
  :suitcase    => "He says \"I shall need that, old thing,\" but not loudly enough to wake you."
  :cardigan    => "You have a claw through each cuff. He stands there with his arms half out."
}
