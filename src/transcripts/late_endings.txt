> the shopping bag

You get into the shopping bag. It remembers haddock.

 8:00  Ruth stirs porridge in the kitchen, and looks out of the window,
         northward.
       Martin leaves for the office in his coat. At the corner he turns
         toward the park.
       Nell is asleep in the attic. She shows promise.
       Albert puts on his boots, and goes to the shed to label seedlings for
         whoever has them next.

 8:30  Ruth means to buy fish, and comes for the shopping bag. It weighs
         eleven pounds and is breathing. She lets go of the handles.
       Nell plays scales in the parlour, softly, so that her grandfather
         won't hear.

It's 9:00. The sun is in the kitchen. Where will you sleep?
  1  the bread bin              wanted by Nell
  2  the newspaper              wanted by Albert
  3  the recipe book
  4  the shopping bag (stay)
  5  the basket

> the recipe book

You lie on the recipe book, at the page with the most stains.

 9:00  Ruth searches the larder for a supper with no fish in it. This may
         have been a mistake.
       Nell eats toast in the kitchen, standing up, with the butter left
         out.

       Ruth and Nell are alone in the kitchen.
       "I read your letter," says Nell. "I didn't know you knew things."
       Ruth says that it was all a long time ago, and then talks about rock
         pools for twenty minutes, with her hands.
       "Whatever happens," says Nell, "don't ever say you stayed because of
         me."
       You wake briefly at the word "prawn".

 9:30  Ruth shakes sheets on the landing, ruining several good hollows.
       In the attic, Nell works out how many weeks of groceries there are in
         a cello.
       Albert sits down in the kitchen with the crossword. He makes an
         excellent lap.

It's 10:00. The sun is in the kitchen. Where will you sleep?
  1  the bread bin
  2  the recipe book (stay)     wanted by Ruth
  3  Albert's knees             Albert will want to get up
  4  the basket

> the recipe book

You turn round once, and go on with the recipe book.

10:00  Everyone goes on as they were. So do you.

10:30  Ruth means to make a pie, and comes for the recipe book. She can read
         "take two" and "until golden". You are the method.
       Albert washes flowerpots in the shed, where he's in nobody's way.

It's 11:00. The sun is in the study. Where will you sleep?
  1  the letter                 wanted by Ruth
  2  the homework               wanted by Nell
  3  the typewriter
  4  the recipe book (stay)
  5  the basket

> the recipe book

The sun has moved on. You keep the recipe book, on principle.

11:00  Ruth settles for soup, and goes down to the shed for onions.
       Nell sits in the study with the causes of the Thirty Years' War.
       "Ruth," says Albert, and then, "it looks like rain." He won't say it
         until somebody younger makes him.

11:30  In the study, Ruth copies the marine station's address onto an
         envelope. It takes her half an hour.
       Nell asks Ruth whether limpets have faces. It seems that they do.

It's 12:00. The sun is in the study. Where will you sleep?
  1  the letter
  2  the homework
  3  the typewriter             wanted by Martin
  4  Nell's knees               Nell will want to get up
  5  the recipe book (stay)
  6  the basket

> the recipe book

The sun has moved on. You keep the recipe book, on principle.

12:00  At the post office Ruth writes that she is honoured, but can't be
         spared. She comes home the long way, by the aquarium.
       Martin lets himself in at the back, and types "Dear Sirs" in the
         study, as quietly as he can.
       In the attic, Nell takes down the music college's poster.

12:30  Everyone goes on as they were. So do you.

It's 1:00. The sun is in the parlour. Where will you sleep?
  1  the sheet music            wanted by Nell
  2  the wireless               wanted by Martin
  3  the jigsaw
  4  the cello case             wanted by Nell
  5  the recipe book (stay)
  6  the basket

> the sheet music

You lie on the sheet music. It's the only way to enjoy Bach.

 1:00  Nell means to play the sarabande, and comes for the sheet music. All
         she can see is a rest. You are observing it.
       Albert eats a sandwich in the kitchen. He has taken the crusts, to
         save the loaf.

 1:30  Martin sits in the parlour with the cricket turned very low. Others
         are also losing.
       Nell carries the cello to Harbottle's music shop, and accepts his
         offer. The case is lighter on the way home.

It's 2:00. The sun is in the parlour. Where will you sleep?
  1  the sheet music (stay)
  2  the wireless
  3  the jigsaw                 wanted by Albert
  4  Martin's knees             Martin will want to get up
  5  the basket

> Martin's knees

You climb onto Martin's knees. They're sharp, and they have been jiggling for
weeks.

 2:00  Martin means to go out for the afternoon, but that would involve
         standing up. It's out of the question.
       Ruth irons five office shirts in the kitchen.
       Albert sits over the jigsaw in the parlour. One piece is missing. You
         know where.

       Martin and Albert are alone in the parlour.
       "Which bench?" says Albert. Martin says he doesn't know what he
         means.
       "When the foundry let me go, I had the one by the bandstand. Eleven
         weeks, with sandwiches."
       "By the duck pond," says Martin, eventually. "Since the third."
       "Draughty. Tell Ruth, lad. Her mother never minded about the job. She
         minded about the sandwiches."
       There were ducks all this time, and he brought back nothing.

 2:30  Albert rests his eyes in the study. It is amateur work, but sincere.

It's 3:00. The sun is on the landing. Where will you sleep?
  1  the laundry                wanted by Ruth
  2  the suitcase               wanted by Albert
  3  the cardigan
  4  Martin's knees (stay)      Martin will want to get up
  5  the basket

> Martin's knees

The sun has moved on. You keep Martin's knees, on principle.

 3:00  Ruth folds the laundry on the landing, until it is no use to anyone.
       Nell sits in the study with the atlas, looking at places that aren't
         here.

       Nell and Albert are alone in the study.
       "You always go out when I play," says Nell. "I know I'm not very
         good."
       "You hurry the same bar that Edie did," says Albert. "It was her
         cello. I go to the shed because I can hear it from there, and nobody
         can see my face."
       Nell goes white. She asks about the suitcase, to change the subject,
         and says that he has to tell Mum.
       You remember Edie. She dropped things, on purpose, mostly ham.

 3:30  Ruth does the accounts in the study. They don't come out, and she
         can't see why.
       On the landing, Albert gets his best suit out of a suitcase that is
         otherwise fully packed.

It's 4:00. The sun is on the landing. Where will you sleep?
  1  the laundry                wanted by Nell
  2  the suitcase
  3  the cardigan               wanted by Martin
  4  Martin's knees (stay)      Martin will want to get up
  5  the basket

> the suitcase

You lie on the suitcase. Nothing good has ever followed a suitcase.

 4:00  Ruth peels potatoes in the kitchen. Nothing has ever come of
         potatoes.
       Martin inspects the gutter from the attic window. It is still there.
       Albert walks to Fairlawns Rest Home in his best suit, and takes the
         room. It looks out on the bins.

 4:30  Martin changes into his cardigan on the landing, like a man who has
         had a long day.
       Nell takes a towel from the landing and gets wet all over, on
         purpose.

       Martin and Nell are alone on the landing.
       "I go through the park on Tuesdays, Dad," says Nell. "I've seen you.
         It's all right. Mr Harbottle says he'll give nine hundred for the
         cello."
       "Don't you dare," says Martin. She takes an envelope out of her
         pocket, and he stops.
       Somebody's nose runs. It isn't yours.

It's 5:00. The sun is in the hall. Where will you sleep?
  1  the coat                   wanted by Martin
  2  the boots                  wanted by Albert
  3  the shopping bag           wanted by Ruth
  4  the suitcase (stay)
  5  the basket

> the shopping bag

You get into the shopping bag. It remembers haddock.

 5:00  Ruth means to fetch the milk, and comes for the shopping bag. It
         weighs eleven pounds and is breathing. She lets go of the handles.
       Martin oils the mower in the shed. It has never been so well oiled.
       Nell sits at the parlour window, fingering a tune on her arm.
       Albert puts on his boots, and goes to say good night to the
         seedlings.
       Martin and Albert say nothing, side by side. It's nearly feline.

 5:30  Ruth goes down to the shed for a tin of milk. It is the wrong kind of
         tin.
       Martin goes to the Plough, to make half a pint last.

       Ruth and Albert are alone in the shed.
       "There's a room come free at Fairlawns," says Albert. "You'd have one
         less to think about."
       "I like thinking about you," says Ruth. "You stupid, stupid old man.
         Wherever I live, you live. Who do you suppose would do the tomatoes?"
       He says that he has signed for it. She says that they'll see about
         that.
       Imagine worrying about being in the way.

Six o'clock. You wake, of your own accord. Supper is onion soup. There is no
fish, and you will be taking it further.

Martin says that the office was busy, and is kicked under the table.

Ruth answered her letter before she had talked it over with Martin. Somebody
else will count the limpets.

The cello is in Harbottle's window. Martin means to be outside at nine, with
the envelope.

Albert has signed for the room at Fairlawns. Ruth is reading the small print,
with a knife in her hand.

Some of them can look at each other now. It makes no difference to the plates.

They had 5 of the 7 conversations that they were avoiding. You had 7 of the 10
hours of sun, which is the figure that matters.

The day is over. Ask "what if" you had slept in the basket (or "what if 2",
from two o'clock on), take a "hint", go "back", go round "again", or "quit".

> what if

Suppose that you had slept in the basket all day.

 8:30  Ruth goes out for fish. She is the best of them.
10:30  Ruth makes a pie in the kitchen, from a recipe she knows by heart.
 1:00  Nell plays the sarabande in the parlour, one last time, twice.
 1:30  Nell lies on the attic floor in the daytime. You have taught her all
         you can.
 2:00  Martin goes out in his coat, so as to be seen coming home in it.
 2:30  Nell polishes the cello in the parlour, and buckles it into its case.
 5:00  Ruth runs out for milk.
 5:30  Ruth moves saucepans about in the kitchen.

These conversations would never have happened:
 2:00  Martin and Albert, about park benches
 3:00  Nell and Albert, about Edie
 4:30  Martin and Nell, about the price of a cello
 5:30  Ruth and Albert, about being in the way

                          As it was               In the basket
  Martin's job            pretended               pretended
  Ruth's letter           no                      no
  Nell's cello            sold, and regretted     sold
  Albert's suitcase       leaving, under protest  leaving
  Conversations           5                       1
  Supper                  onion soup              fish pie
  Hours of sun            7                       0

You would have had less sun. It doesn't bear thinking about.

> without 2

Suppose that you had spent just your 2:00 nap in the basket.

At 3:00, Martin wouldn't have been sitting down. You would have spent that
hour in the basket too.

 2:00  Martin goes out in his coat, so as to be seen coming home in it.

These conversations would never have happened:
 2:00  Martin and Albert, about park benches
 4:30  Martin and Nell, about the price of a cello

                          As it was               In the basket
  Martin's job            pretended               pretended
  Ruth's letter           no                      no
  Nell's cello            sold, and regretted     sold
  Albert's suitcase       leaving, under protest  leaving, under protest
  Conversations           5                       3
  Supper                  onion soup              onion soup
  Hours of sun            7                       6

You would have had less sun. It doesn't bear thinking about.

> hint

You open one eye.
  Martin's job            lost since your 3:00 nap
  Ruth's letter           lost since your 8:00 nap
  Nell's cello            lost since your 1:00 nap
  Albert's suitcase       lost since your 3:00 nap

It's too late for a happy ending. (Try "back 8".)

> coat

The sun has gone, and the day with it. (Try "again".)
