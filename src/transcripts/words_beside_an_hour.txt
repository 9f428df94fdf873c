> the basket

You remain in the basket. Events are left to themselves.

 8:00  Ruth stirs porridge in the kitchen, and looks out of the window,
         northward.
       Martin leaves for the office in his coat. At the corner he turns
         toward the park.
       Nell is asleep in the attic. She shows promise.
       Albert puts on his boots, and goes to the shed to label seedlings for
         whoever has them next.

 8:30  Ruth goes out for fish. She is the best of them.
       Nell plays scales in the parlour, softly, so that her grandfather
         won't hear.

It's 9:00. The sun is in the kitchen. Where will you sleep?
  1  the bread bin              wanted by Nell
  2  the newspaper              wanted by Albert
  3  the recipe book
  4  the basket (stay)

> the basket

You remain in the basket. Events are left to themselves.

 9:00  Nell eats toast in the kitchen, standing up, with the butter left
         out.

 9:30  In the attic, Nell works out how many weeks of groceries there are in
         a cello.
       Albert sits down in the kitchen with the crossword. He makes an
         excellent lap.

It's 10:00. The sun is in the kitchen. Where will you sleep?
  1  the bread bin
  2  the recipe book            wanted by Ruth
  3  Albert's knees             Albert will want to get up
  4  the basket (stay)

> the basket

You remain in the basket. Events are left to themselves.

10:00  Ruth shakes sheets on the landing, ruining several good hollows.

10:30  Ruth makes a pie in the kitchen, from a recipe she knows by heart.
       Albert washes flowerpots in the shed, where he's in nobody's way.

It's 11:00. The sun is in the study. Where will you sleep?
  1  the letter                 wanted by Ruth
  2  the homework               wanted by Nell
  3  the typewriter
  4  the basket (stay)

> the basket

You remain in the basket. Events are left to themselves.

11:00  Nell sits in the study with the causes of the Thirty Years' War.

11:30  In the study, Ruth copies the marine station's address onto an
         envelope. It takes her half an hour.

       Ruth and Nell are alone in the study.
       "I read your letter," says Nell. "I didn't know you knew things."
       Ruth says that it was all a long time ago, and then talks about rock
         pools for twenty minutes, with her hands.
       "Whatever happens," says Nell, "don't ever say you stayed because of
         me."
       You wake briefly at the word "prawn".

It's 12:00. The sun is in the study. Where will you sleep?
  1  the letter
  2  the homework
  3  the typewriter             wanted by Martin
  4  Nell's knees               Nell will want to get up
  5  the basket (stay)

> the basket

You remain in the basket. Events are left to themselves.

12:00  At the post office Ruth writes that she is honoured, but can't be
         spared. She comes home the long way, by the aquarium.
       Martin lets himself in at the back, and types "Dear Sirs" in the
         study, as quietly as he can.
       In the attic, Nell takes down the music college's poster.

12:30  Everyone goes on as they were. So do you.

It's 1:00. The sun is in the parlour. Where will you sleep?
  1  the sheet music            wanted by Nell
  2  the wireless               wanted by Martin
  3  the jigsaw
  4  the cello case             wanted by Nell
  5  the basket (stay)

> the basket

You remain in the basket. Events are left to themselves.

 1:00  Nell plays the sarabande in the parlour, one last time, twice.
       Albert eats a sandwich in the kitchen. He has taken the crusts, to
         save the loaf.

 1:30  Martin sits in the parlour with the cricket turned very low. Others
         are also losing.
       Nell lies on the attic floor in the daytime. You have taught her all
         you can.

It's 2:00. The sun is in the parlour. Where will you sleep?
  1  the sheet music
  2  the wireless
  3  the jigsaw                 wanted by Albert
  4  the cello case             wanted by Nell
  5  Martin's knees             Martin will want to get up
  6  the basket (stay)

> the basket

You remain in the basket. Events are left to themselves.

 2:00  Ruth irons five office shirts in the kitchen.
       Martin goes out in his coat, so as to be seen coming home in it.
       Albert sits over the jigsaw in the parlour. One piece is missing. You
         know where.

 2:30  Nell polishes the cello in the parlour, and buckles it into its case.
       Albert rests his eyes in the study. It is amateur work, but sincere.

It's 3:00. The sun is on the landing. Where will you sleep?
  1  the laundry                wanted by Ruth
  2  the suitcase               wanted by Albert
  3  the cardigan
  4  the basket (stay)

> the basket

You remain in the basket. Events are left to themselves.

 3:00  Ruth folds the laundry on the landing, until it is no use to anyone.
       Nell carries the cello to Harbottle's music shop, and accepts his
         offer. The case is lighter on the way home.

 3:30  Ruth does the accounts in the study. They don't come out, and she
         can't see why.
       On the landing, Albert gets his best suit out of a suitcase that is
         otherwise fully packed.

It's 4:00. The sun is on the landing. Where will you sleep?
  1  the laundry                wanted by Nell
  2  the suitcase
  3  the cardigan               wanted by Martin
  4  the basket (stay)

> the basket

You remain in the basket. Events are left to themselves.

 4:00  Ruth peels potatoes in the kitchen. Nothing has ever come of
         potatoes.
       Martin changes into his cardigan on the landing, like a man who has
         had a long day.
       Albert walks to Fairlawns Rest Home in his best suit, and takes the
         room. It looks out on the bins.

 4:30  Martin oils the mower in the shed. It has never been so well oiled.
       Nell takes a towel from the landing and gets wet all over, on
         purpose.

It's 5:00. The sun is in the hall. Where will you sleep?
  1  the coat                   wanted by Martin
  2  the boots                  wanted by Albert
  3  the shopping bag           wanted by Ruth
  4  the basket (stay)

> the basket

You remain in the basket. Events are left to themselves.

 5:00  Ruth runs out for milk.
       Martin goes to the Plough, to make half a pint last.
       Nell sits at the parlour window, fingering a tune on her arm.
       Albert puts on his boots, and goes to say good night to the
         seedlings.

 5:30  Ruth moves saucepans about in the kitchen.

Six o'clock. You wake, of your own accord. Supper is fish pie. You are given
the skin, which is the point of it.

Martin says that the office was busy. On Monday it will be busy again.

Ruth answered her letter before she had talked it over with Martin. Somebody
else will count the limpets.

Nell has hidden nine hundred pounds in the tea caddy. She says that she's gone
off the cello.

Albert is leaving on Sunday, and hasn't said. It's the best lap in the house.

Everybody asks how everybody's day was. Everybody's day was fine.

They had 1 of the 7 conversations that they were avoiding. You had 0 of the 10
hours of sun, which is the figure that matters.

The day is over. Ask "what if" you had slept in the basket (or "what if 2",
from two o'clock on), take a "hint", go "back", go round "again", or "quit".

> what if 2 in afternoon

You did sleep in the basket from 2:00 on. This is what happened.

> what if from midday onwards

You did sleep in the basket from 12:00 on. This is what happened.

> what if 2 in the

You ignore that, as you would anything. (Try "look" or "help".)

> what if to 2

You ignore that, as you would anything. (Try "look" or "help".)

> what if one

You did sleep in the basket from 1:00 on. This is what happened.

> what if one had slept in the basket

You did sleep in the basket all day. This is what happened.

> what if I went back to the basket at one for the rest of the day

You did sleep in the basket from 1:00 on. This is what happened.

> what if I had slept in the basket up to 2

You ignore that, as you would anything. (Try "look" or "help".)

> what would have happened at 3.00 p.m.

You did sleep in the basket from 3:00 on. This is what happened.

> without nine o'clock in the morning

You did sleep in the basket at 9:00. This is what happened.

> without to 9

You ignore that, as you would anything. (Try "look" or "help".)

> without at 9

You ignore that, as you would anything. (Try "look" or "help".)

> go back to the basket at two

You ignore that, as you would anything. (Try "look" or "help".)

> back from 2

You ignore that, as you would anything. (Try "look" or "help".)

> undo 11

You ignore that, as you would anything. (Try "look" or "help".)

> go back to 12 noon

You must have dreamt it.

It's 12:00. The sun is in the study. Where will you sleep?
  1  the letter
  2  the homework
  3  the typewriter             wanted by Martin
  4  Nell's knees               Nell will want to get up
  5  the basket (stay)
