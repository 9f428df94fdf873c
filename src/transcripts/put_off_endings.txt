> the shopping bag

You get into the shopping bag. It remembers haddock.

 8:00  Ruth stirs porridge in the kitchen, and looks out of the window,
         northward.
       Martin leaves for the office in his coat. At the corner he turns
         toward the park.
       Nell is asleep in the attic. She shows promise.
       Albert puts on his boots, and goes to the shed to label seedlings for
         whoever has them next.

 8:30  Ruth means to buy fish, and comes for the shopping bag. It weighs
         eleven pounds and is breathing. She lets go of the handles.
       Nell plays scales in the parlour, softly, so that her grandfather
         won't hear.

It's 9:00. The sun is in the kitchen. Where will you sleep?
  1  the bread bin              wanted by Nell
  2  the newspaper              wanted by Albert
  3  the recipe book
  4  the shopping bag (stay)
  5  the basket

> the bread bin

You settle on the bread bin, in the shape of a loaf.

 9:00  Nell means to make toast, and comes for the bread bin. The bread is
         four inches away, and might as well be in Peru.
       Ruth searches the larder for a supper with no fish in it. This may
         have been a mistake.

       Ruth and Nell are alone in the kitchen.
       "I read your letter," says Nell. "I didn't know you knew things."
       Ruth says that it was all a long time ago, and then talks about rock
         pools for twenty minutes, with her hands.
       "Whatever happens," says Nell, "don't ever say you stayed because of
         me."
       You wake briefly at the word "prawn".

 9:30  Ruth shakes sheets on the landing, ruining several good hollows.
       Nell goes down to the shed, where the apples are kept.
       Albert sits down in the kitchen with the crossword. He makes an
         excellent lap.

It's 10:00. The sun is in the kitchen. Where will you sleep?
  1  the bread bin (stay)
  2  the recipe book            wanted by Ruth
  3  Albert's knees             Albert will want to get up
  4  the basket

> the bread bin

You turn round once, and go on with the bread bin.

10:00  In the attic, Nell works out how many weeks of groceries there are in
         a cello.

10:30  Ruth makes a pie in the kitchen, from a recipe she knows by heart.
       Albert washes flowerpots in the shed, where he's in nobody's way.

It's 11:00. The sun is in the study. Where will you sleep?
  1  the letter                 wanted by Ruth
  2  the homework               wanted by Nell
  3  the typewriter
  4  the bread bin (stay)
  5  the basket

> the letter

You lie on the letter. It's thick paper, and has been handled a great deal.

11:00  Nell sits in the study with the causes of the Thirty Years' War.

11:30  Ruth means to copy out the address, and comes for the letter. She
         tries a corner. You put a paw on it, without waking.
       Nell asks Ruth whether limpets have faces. It seems that they do.

It's 12:00. The sun is in the study. Where will you sleep?
  1  the letter (stay)
  2  the homework
  3  the typewriter             wanted by Martin
  4  Nell's knees               Nell will want to get up
  5  the basket

> the letter

You turn round once, and go on with the letter.

12:00  Ruth stays at home and cleans the oven, with some violence.
       Martin lets himself in at the back, and types "Dear Sirs" in the
         study, as quietly as he can.
       In the attic, Nell takes down the music college's poster.

12:30  Everyone goes on as they were. So do you.

It's 1:00. The sun is in the parlour. Where will you sleep?
  1  the sheet music            wanted by Nell
  2  the wireless               wanted by Martin
  3  the jigsaw
  4  the cello case             wanted by Nell
  5  the letter (stay)
  6  the basket

> the jigsaw

You lie on the jigsaw. It's a harbour, or it was.

 1:00  Nell plays the sarabande in the parlour, one last time, twice.
       Albert eats a sandwich in the kitchen. He has taken the crusts, to
         save the loaf.
       "Ruth," says Albert, and then, "it looks like rain." He won't say it
         until somebody younger makes him.

 1:30  Martin sits in the parlour with the cricket turned very low. Others
         are also losing.
       Nell lies on the attic floor in the daytime. You have taught her all
         you can.

It's 2:00. The sun is in the parlour. Where will you sleep?
  1  the sheet music
  2  the wireless
  3  the jigsaw (stay)          wanted by Albert
  4  the cello case             wanted by Nell
  5  Martin's knees             Martin will want to get up
  6  the basket

> the cello case

You stretch out along the cello case, which is nearly long enough.

 2:00  Ruth irons five office shirts in the kitchen.
       Martin goes out in his coat, so as to be seen coming home in it.
       Albert sits over the jigsaw in the parlour. One piece is missing. You
         know where.

 2:30  Nell means to polish the cello, and comes for the cello case. She
         undoes one buckle. You sigh. She does it up again.
       Albert rests his eyes in the study. It is amateur work, but sincere.

It's 3:00. The sun is on the landing. Where will you sleep?
  1  the laundry                wanted by Ruth
  2  the suitcase               wanted by Albert
  3  the cardigan
  4  the cello case (stay)
  5  the basket

> the cello case

The sun has moved on. You keep the cello case, on principle.

 3:00  Ruth folds the laundry on the landing, until it is no use to anyone.
       Nell sits in the study with the atlas, looking at places that aren't
         here.

       Nell and Albert are alone in the study.
       "You always go out when I play," says Nell. "I know I'm not very
         good."
       "You hurry the same bar that Edie did," says Albert. "It was her
         cello. I go to the shed because I can hear it from there, and nobody
         can see my face."
       After a while Nell asks about the suitcase, and says that he has to
         tell Mum, or she will.
       You remember Edie. She dropped things, on purpose, mostly ham.

 3:30  Ruth does the accounts in the study. They don't come out, and she
         can't see why.
       On the landing, Albert gets his best suit out of a suitcase that is
         otherwise fully packed.

It's 4:00. The sun is on the landing. Where will you sleep?
  1  the laundry
  2  the suitcase
  3  the cardigan               wanted by Martin
  4  the cello case (stay)      wanted by Nell
  5  the basket

> the cello case

The sun has moved on. You keep the cello case, on principle.

 4:00  Ruth peels potatoes in the kitchen. Nothing has ever come of
         potatoes.
       Martin changes into his cardigan on the landing, like a man who has
         had a long day.
       Albert walks to Fairlawns Rest Home in his best suit, and takes the
         room. It looks out on the bins.

 4:30  Nell means to try the cello again, and comes for the cello case. She
         undoes one buckle. You sigh. She does it up again.
       Martin oils the mower in the shed. It has never been so well oiled.

It's 5:00. The sun is in the hall. Where will you sleep?
  1  the coat                   wanted by Martin
  2  the boots                  wanted by Albert
  3  the shopping bag           wanted by Ruth
  4  the cello case (stay)
  5  the basket

> the shopping bag

You get into the shopping bag. It remembers haddock.

 5:00  Ruth goes back to the study, addresses a clean envelope, and checks
         it against the letter, twice.
       Martin goes to the Plough, to make half a pint last.
       Nell washes her hair at the kitchen sink, and dries it on a tea
         towel.
       Albert puts on his boots, and goes to say good night to the
         seedlings.

 5:30  Ruth means to catch the last post, and comes for the shopping bag. It
         weighs eleven pounds and is breathing. She lets go of the handles.

Six o'clock. You wake, of your own accord. Supper is turnip pie. There is no
fish. Somebody is to blame.

Martin says that the office was busy. On Monday it will be busy again.

Ruth hasn't answered her letter, or mentioned it. There's a post tomorrow.

Nell still has her cello, and doesn't look at it. Harbottle's opens on
Saturdays.

Albert is leaving on Sunday, and hasn't said. It's the best lap in the house.

Everybody asks how everybody's day was. Everybody's day was fine.

They had 2 of the 7 conversations that they were avoiding. You had 8 of the 10
hours of sun, which is the figure that matters.

The day is over. Ask "what if" you had slept in the basket (or "what if 2",
from two o'clock on), take a "hint", go "back", go round "again", or "quit".

> what if 2

Suppose that you had slept in the basket from 2:00 on.

 2:30  Nell polishes the cello in the parlour, and buckles it into its case.
 3:00  Nell carries the cello to Harbottle's music shop, and accepts his
         offer. The case is lighter on the way home.
 4:30  Nell takes a towel from the landing and gets wet all over, on
         purpose.
 5:00  Nell sits at the parlour window, fingering a tune on her arm.
 5:30  Ruth catches the last post. She has written that she is honoured, but
         can't be spared.

These conversations would never have happened:
 3:00  Nell and Albert, about Edie

                          As it was               In the basket
  Martin's job            pretended               pretended
  Ruth's letter           unanswered              no
  Nell's cello            still for sale          sold
  Albert's suitcase       leaving                 leaving
  Conversations           2                       1
  Supper                  turnip pie              turnip pie
  Hours of sun            8                       6

You would have had less sun. It doesn't bear thinking about.

> hint

You open one eye.
  Martin's job            lost since your 2:00 nap
  Ruth's letter           lost since your 8:00 nap
  Nell's cello            lost since your 5:00 nap
  Albert's suitcase       lost since your 3:00 nap

It's too late for a happy ending. (Try "back 8".)
