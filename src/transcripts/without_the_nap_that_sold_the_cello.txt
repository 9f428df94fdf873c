> the boots

You pour yourself into one boot, and put the remainder on the other.

 8:00  Albert means to see to his seedlings, and comes for the boots. He
         contemplates you for some time, in his socks.
       Ruth stirs porridge in the kitchen, and looks out of the window,
         northward.
       Martin leaves for the office in his coat. At the corner he turns
         toward the park.
       Nell is asleep in the attic. She shows promise.

 8:30  Ruth goes out for fish. She is the best of them.
       Nell plays scales in the parlour, softly, so that her grandfather
         won't hear.
       Albert goes to the parlour in his slippers, and winds the clock.

       Nell and Albert are alone in the parlour.
       "You always go out when I play," says Nell. "I know I'm not very
         good."
       "You hurry the same bar that Edie did," says Albert. "It was her
         cello. I go to the shed because I can hear it from there, and nobody
         can see my face."
       After a while Nell asks about the suitcase, and says that he has to
         tell Mum, or she will.
       You remember Edie. She dropped things, on purpose, mostly ham.

It's 9:00. The sun is in the kitchen. Where will you sleep?
  1  the bread bin              wanted by Nell
  2  the newspaper              wanted by Albert
  3  the recipe book
  4  the boots (stay)
  5  the basket

> the recipe book

You lie on the recipe book, at the page with the most stains.

 9:00  Nell eats toast in the kitchen, standing up, with the butter left
         out.

 9:30  In the attic, Nell works out how many weeks of groceries there are in
         a cello.
       Albert sits down in the kitchen with the crossword. He makes an
         excellent lap.

It's 10:00. The sun is in the kitchen. Where will you sleep?
  1  the bread bin
  2  the recipe book (stay)     wanted by Ruth
  3  Albert's knees             Albert will want to get up
  4  the basket

> Albert's knees

You climb onto Albert's knees. He has had eighty years to get them right.

10:00  Ruth shakes sheets on the landing, ruining several good hollows.

10:30  Albert means to wash flowerpots, but that would involve standing up.
         It's out of the question.
       Ruth makes a pie in the kitchen, from a recipe she knows by heart.

       Ruth and Albert are alone in the kitchen.
       "There's a room come free at Fairlawns," says Albert. "You'd have one
         less to think about."
       "I like thinking about you," says Ruth. "You stupid, stupid old man.
         Wherever I live, you live. Who do you suppose would do the tomatoes?"
       Albert gets out his handkerchief, and finds a great deal to do with
         it.
       Imagine worrying about being in the way.

It's 11:00. The sun is in the study. Where will you sleep?
  1  the letter                 wanted by Ruth
  2  the homework               wanted by Nell
  3  the typewriter
  4  Albert's knees (stay)      Albert will want to get up
  5  the basket

> the homework

You lie on the homework, covering Bohemia.

11:00  Nell means to write her essay, and comes for the homework. She has
         waited all her life for an excuse as good as this.
       Albert washes flowerpots in the shed, where he's in nobody's way.

11:30  In the study, Ruth copies the marine station's address onto an
         envelope. It takes her half an hour.
       Nell abandons the Thirty Years' War, and mends a puncture in the
         shed.
       Albert hums a bar at Nell, too fast. She hums it back.

It's 12:00. The sun is in the study. Where will you sleep?
  1  the letter
  2  the homework (stay)
  3  the typewriter             wanted by Martin
  4  the basket

> the letter

You lie on the letter. It's thick paper, and has been handled a great deal.

12:00  At the post office Ruth writes that she is honoured, but can't be
         spared. She comes home the long way, by the aquarium.
       Martin lets himself in at the back, and types "Dear Sirs" in the
         study, as quietly as he can.

12:30  In the attic, Nell takes down the music college's poster.

It's 1:00. The sun is in the parlour. Where will you sleep?
  1  the sheet music            wanted by Nell
  2  the wireless               wanted by Martin
  3  the jigsaw
  4  the cello case             wanted by Nell
  5  the letter (stay)
  6  the basket

> the sheet music

You lie on the sheet music. It's the only way to enjoy Bach.

 1:00  Nell means to play the sarabande, and comes for the sheet music. All
         she can see is a rest. You are observing it.
       Albert eats a sandwich in the kitchen. He has taken the crusts, to
         save the loaf.

 1:30  Martin sits in the parlour with the cricket turned very low. Others
         are also losing.
       Nell carries the cello to Harbottle's music shop, and accepts his
         offer. The case is lighter on the way home.

It's 2:00. The sun is in the parlour. Where will you sleep?
  1  the sheet music (stay)
  2  the wireless
  3  the jigsaw                 wanted by Albert
  4  Martin's knees             Martin will want to get up
  5  the basket

> Martin's knees

You climb onto Martin's knees. They're sharp, and they have been jiggling for
weeks.

 2:00  Martin means to go out for the afternoon, but that would involve
         standing up. It's out of the question.
       Ruth irons five office shirts in the kitchen.
       Albert sits over the jigsaw in the parlour. One piece is missing. You
         know where.

       Martin and Albert are alone in the parlour.
       "Which bench?" says Albert. Martin says he doesn't know what he
         means.
       "When the foundry let me go, I had the one by the bandstand. Eleven
         weeks, with sandwiches."
       "By the duck pond," says Martin, eventually. "Since the third."
       "Draughty. Tell Ruth, lad. Her mother never minded about the job. She
         minded about the sandwiches."
       There were ducks all this time, and he brought back nothing.

 2:30  Albert rests his eyes in the study. It is amateur work, but sincere.

It's 3:00. The sun is on the landing. Where will you sleep?
  1  the laundry                wanted by Ruth
  2  the suitcase               wanted by Albert
  3  the cardigan
  4  Martin's knees (stay)      Martin will want to get up
  5  the basket

> the cardigan

You knead the cardigan until it submits.

 3:00  Ruth folds the laundry on the landing, until it is no use to anyone.
       Martin goes out in his coat, so as to be seen coming home in it.
       Nell sits in the study with the atlas, looking at places that aren't
         here.

 3:30  Ruth does the accounts in the study. They don't come out, and she
         can't see why.
       On the landing, Albert gets his best suit out of the suitcase, and
         then everything else.

       Ruth and Nell are alone in the study.
       "I read your letter," says Nell. "I didn't know you knew things."
       Ruth says that it was all a long time ago, and then talks about rock
         pools for twenty minutes, with her hands.
       "Whatever happens," says Nell, "don't ever say you stayed because of
         me."
       You wake briefly at the word "prawn".

It's 4:00. The sun is on the landing. Where will you sleep?
  1  the laundry                wanted by Nell
  2  the suitcase
  3  the cardigan (stay)        wanted by Martin
  4  the basket

> the laundry

You lie on the clean laundry, choosing the darkest item.

 4:00  Ruth peels potatoes in the kitchen. Nothing has ever come of
         potatoes.
       Martin changes into his cardigan on the landing, like a man who has
         had a long day.
       Albert walks to Fairlawns Rest Home in his best suit, to tell them
         that he is needed elsewhere.

 4:30  Nell means to get a towel and have a bath, and comes for the laundry.
         It is no longer laundry. It is a bed.
       Martin oils the mower in the shed. It has never been so well oiled.

It's 5:00. The sun is in the hall. Where will you sleep?
  1  the coat                   wanted by Martin
  2  the boots                  wanted by Albert
  3  the shopping bag           wanted by Ruth
  4  the laundry (stay)
  5  the basket

> the coat

You pull the coat off its chair and lie in it. It smells of park bench.

 5:00  Martin means to go to the Plough, and comes for the coat. He lifts
         one sleeve, sees your ear move, and lays it down again.
       Ruth runs out for milk.
       Nell washes her hair at the kitchen sink, and dries it on a tea
         towel.
       Albert puts on his boots, and goes to say good night to the
         seedlings.

 5:30  Ruth moves saucepans about in the kitchen.
       Martin stays in and lays the kitchen table. He has to open every
         drawer.
       Ruth and Martin have something to say, but not in front of Nell. The
         weather is gone into.

Six o'clock. You wake, of your own accord. Supper is fish pie. You are given
the skin, which is the point of it.

Martin says that the office was busy, and is kicked under the table.

Ruth answered her letter before she had talked it over with Martin. Somebody
else will count the limpets.

Nell has hidden nine hundred pounds in the tea caddy. She says that she's gone
off the cello.

Albert is staying with the family. He takes the soft middle slice of the loaf.

Some of them can look at each other now. It makes no difference to the plates.

They had 4 of the 7 conversations that they were avoiding. You had 10 of the
10 hours of sun, which is the figure that matters.

The day is over. Ask "what if" you had slept in the basket (or "what if 2",
from two o'clock on), take a "hint", go "back", go round "again", or "quit".

> without 1

Suppose that you had spent just your 1:00 nap in the basket.

 1:00  Nell plays the sarabande in the parlour, one last time, twice.
 1:30  Nell lies on the attic floor in the daytime. You have taught her all
         you can.
 2:30  Nell polishes the cello in the parlour, and buckles it into its case.
 3:00  Nell carries the cello to Harbottle's music shop, declines his offer,
         and has him fit a new A string.

These conversations would never have happened:
 3:30  Ruth and Nell, about rock pools

These would have happened, but for you:
 2:30  Martin and Nell, about the price of a cello

                          As it was               In the basket
  Martin's job            pretended               pretended
  Ruth's letter           no                      no
  Nell's cello            sold                    kept
  Albert's suitcase       staying                 staying
  Conversations           4                       4
  Supper                  fish pie                fish pie
  Hours of sun            10                      9

You would have had less sun. It doesn't bear thinking about.
