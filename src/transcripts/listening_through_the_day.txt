> listen

You turn one ear. They are very easy to predict.

Ruth means to:
 8:00  make porridge (in the kitchen)
 8:30  buy fish (in town), or without the shopping bag, search the larder
         (in the kitchen)
 9:00  stay in town

Martin means to:
 8:00  leave for the office (in town), or without the coat, find his old
         mackintosh (in the shed)
 8:30  stay in town
 9:00  stay in town

Nell means to:
 8:00  stay in bed (in the attic)
 8:30  practise (in the parlour), or without the cello case, make toast (in
         the kitchen)
 9:00  make toast (in the kitchen), or without the bread bin, find an apple
         (in the shed)

Albert means to:
 8:00  see to his seedlings (in the shed), or without the boots, wind the
         clock (in the parlour)
 8:30  stay in the shed
 9:00  stay in the shed

It's 8:00. The sun is in the hall. Where will you sleep?
  1  the coat                   wanted by Martin
  2  the boots                  wanted by Albert
  3  the shopping bag           wanted by Ruth
  4  the basket (stay)

> the basket

You remain in the basket. Events are left to themselves.

 8:00  Ruth stirs porridge in the kitchen, and looks out of the window,
         northward.
       Martin leaves for the office in his coat. At the corner he turns
         toward the park.
       Nell is asleep in the attic. She shows promise.
       Albert puts on his boots, and goes to the shed to label seedlings for
         whoever has them next.

 8:30  Ruth goes out for fish. She is the best of them.
       Nell plays scales in the parlour, softly, so that her grandfather
         won't hear.

It's 9:00. The sun is in the kitchen. Where will you sleep?
  1  the bread bin              wanted by Nell
  2  the newspaper              wanted by Albert
  3  the recipe book
  4  the basket (stay)

> the basket

You remain in the basket. Events are left to themselves.

 9:00  Nell eats toast in the kitchen, standing up, with the butter left
         out.

 9:30  In the attic, Nell works out how many weeks of groceries there are in
         a cello.
       Albert sits down in the kitchen with the crossword. He makes an
         excellent lap.

It's 10:00. The sun is in the kitchen. Where will you sleep?
  1  the bread bin
  2  the recipe book            wanted by Ruth
  3  Albert's knees             Albert will want to get up
  4  the basket (stay)

> the basket

You remain in the basket. Events are left to themselves.

10:00  Ruth shakes sheets on the landing, ruining several good hollows.

10:30  Ruth makes a pie in the kitchen, from a recipe she knows by heart.
       Albert washes flowerpots in the shed, where he's in nobody's way.

It's 11:00. The sun is in the study. Where will you sleep?
  1  the letter                 wanted by Ruth
  2  the homework               wanted by Nell
  3  the typewriter
  4  the basket (stay)

> the basket

You remain in the basket. Events are left to themselves.

11:00  Nell sits in the study with the causes of the Thirty Years' War.

11:30  In the study, Ruth copies the marine station's address onto an
         envelope. It takes her half an hour.

       Ruth and Nell are alone in the study.
       "I read your letter," says Nell. "I didn't know you knew things."
       Ruth says that it was all a long time ago, and then talks about rock
         pools for twenty minutes, with her hands.
       "Whatever happens," says Nell, "don't ever say you stayed because of
         me."
       You wake briefly at the word "prawn".

It's 12:00. The sun is in the study. Where will you sleep?
  1  the letter
  2  the homework
  3  the typewriter             wanted by Martin
  4  Nell's knees               Nell will want to get up
  5  the basket (stay)

> the basket

You remain in the basket. Events are left to themselves.

12:00  At the post office Ruth writes that she is honoured, but can't be
         spared. She comes home the long way, by the aquarium.
       Martin lets himself in at the back, and types "Dear Sirs" in the
         study, as quietly as he can.
       In the attic, Nell takes down the music college's poster.

12:30  Everyone goes on as they were. So do you.

It's 1:00. The sun is in the parlour. Where will you sleep?
  1  the sheet music            wanted by Nell
  2  the wireless               wanted by Martin
  3  the jigsaw
  4  the cello case             wanted by Nell
  5  the basket (stay)

> plans

You turn one ear. They are very easy to predict.

Ruth means to:
 1:00  stay in town
 1:30  stay in town
 2:00  iron (in the kitchen)

Martin means to:
 1:00  stay in the study
 1:30  hear the cricket (in the parlour), or without the wireless, borrow
         Nell's radio (in the attic)
 2:00  go out for the afternoon (in town), or without the coat, look at the
         gutter (in the attic)

Nell means to:
 1:00  play the sarabande (in the parlour), or without the sheet music, take
         the cello to Harbottle's (in town), or without the cello case, lie on
         her floor (in the attic)
 1:30  lie on her floor (in the attic)
 2:00  stay in the attic

Albert means to:
 1:00  make a sandwich (in the kitchen), or without the bread bin, make do
         with biscuits (in the study)
 1:30  stay in the kitchen
 2:00  finish the sky (in the parlour), or without the jigsaw, dry the
         dishes (in the kitchen)

It's 1:00. The sun is in the parlour. Where will you sleep?
  1  the sheet music            wanted by Nell
  2  the wireless               wanted by Martin
  3  the jigsaw
  4  the cello case             wanted by Nell
  5  the basket (stay)

> the cello case

You stretch out along the cello case, which is nearly long enough.

 1:00  Nell means to play the sarabande, and comes for the cello case. She
         undoes one buckle. You sigh. She does it up again.
       Albert eats a sandwich in the kitchen. He has taken the crusts, to
         save the loaf.

 1:30  Martin sits in the parlour with the cricket turned very low. Others
         are also losing.
       Nell lies on the attic floor in the daytime. You have taught her all
         you can.

It's 2:00. The sun is in the parlour. Where will you sleep?
  1  the sheet music
  2  the wireless
  3  the jigsaw                 wanted by Albert
  4  the cello case (stay)      wanted by Nell
  5  Martin's knees             Martin will want to get up
  6  the basket

> the cello case

You turn round once, and go on with the cello case.

 2:00  Ruth irons five office shirts in the kitchen.
       Martin goes out in his coat, so as to be seen coming home in it.
       Albert sits over the jigsaw in the parlour. One piece is missing. You
         know where.

 2:30  Nell means to polish the cello, and comes for the cello case. She
         undoes one buckle. You sigh. She does it up again.
       Albert rests his eyes in the study. It is amateur work, but sincere.

It's 3:00. The sun is on the landing. Where will you sleep?
  1  the laundry                wanted by Ruth
  2  the suitcase               wanted by Albert
  3  the cardigan
  4  the cello case (stay)
  5  the basket

> the cello case

The sun has moved on. You keep the cello case, on principle.

 3:00  Ruth folds the laundry on the landing, until it is no use to anyone.
       Nell sits in the study with the atlas, looking at places that aren't
         here.

       Nell and Albert are alone in the study.
       "You always go out when I play," says Nell. "I know I'm not very
         good."
       "You hurry the same bar that Edie did," says Albert. "It was her
         cello. I go to the shed because I can hear it from there, and nobody
         can see my face."
       After a while Nell asks about the suitcase, and says that he has to
         tell Mum, or she will.
       You remember Edie. She dropped things, on purpose, mostly ham.

 3:30  Ruth does the accounts in the study. They don't come out, and she
         can't see why.
       On the landing, Albert gets his best suit out of a suitcase that is
         otherwise fully packed.
       Nell asks Ruth whether limpets have faces. It seems that they do.

It's 4:00. The sun is on the landing. Where will you sleep?
  1  the laundry
  2  the suitcase
  3  the cardigan               wanted by Martin
  4  the cello case (stay)      wanted by Nell
  5  the basket

> the cello case

The sun has moved on. You keep the cello case, on principle.

 4:00  Ruth peels potatoes in the kitchen. Nothing has ever come of
         potatoes.
       Martin changes into his cardigan on the landing, like a man who has
         had a long day.
       Albert walks to Fairlawns Rest Home in his best suit, and takes the
         room. It looks out on the bins.

 4:30  Nell means to try the cello again, and comes for the cello case. She
         undoes one buckle. You sigh. She does it up again.
       Martin oils the mower in the shed. It has never been so well oiled.

It's 5:00. The sun is in the hall. Where will you sleep?
  1  the coat                   wanted by Martin
  2  the boots                  wanted by Albert
  3  the shopping bag           wanted by Ruth
  4  the cello case (stay)
  5  the basket

> listen

You turn one ear. They are very easy to predict.

Ruth means to:
 5:00  fetch the milk (in town), or without the shopping bag, make do with
         tinned milk (in the shed)
 5:30  see to supper (in the kitchen)

Martin means to:
 5:00  go to the Plough (in town), or without the coat, lay the table (in
         the kitchen)
 5:30  stay in town

Nell means to:
 5:00  wash her hair (in the kitchen)
 5:30  stay in the kitchen

Albert means to:
 5:00  shut up the shed (in the shed), or without the boots, light the fire
         (in the parlour)
 5:30  stay in the shed

It's 5:00. The sun is in the hall. Where will you sleep?
  1  the coat                   wanted by Martin
  2  the boots                  wanted by Albert
  3  the shopping bag           wanted by Ruth
  4  the cello case (stay)
  5  the basket

> basket

You get into the basket. It was bought for you, but it's otherwise sound.

 5:00  Ruth runs out for milk.
       Martin goes to the Plough, to make half a pint last.
       Nell washes her hair at the kitchen sink, and dries it on a tea
         towel.
       Albert puts on his boots, and goes to say good night to the
         seedlings.

 5:30  Ruth moves saucepans about in the kitchen.

Six o'clock. You wake, of your own accord. Supper is fish pie. You are given
the skin, which is the point of it.

Martin says that the office was busy. On Monday it will be busy again.

Ruth answered her letter before she had talked it over with Martin. Somebody
else will count the limpets.

Nell still has her cello, and doesn't look at it. Harbottle's opens on
Saturdays.

Albert is leaving on Sunday, and hasn't said. It's the best lap in the house.

Everybody asks how everybody's day was. Everybody's day was fine.

They had 2 of the 7 conversations that they were avoiding. You had 2 of the 10
hours of sun, which is the figure that matters.

The day is over. Ask "what if" you had slept in the basket (or "what if 2",
from two o'clock on), take a "hint", go "back", go round "again", or "quit".

> listen

Cutlery.
