> the boots

You pour yourself into one boot, and put the remainder on the other.

 8:00  Albert means to see to his seedlings, and comes for the boots. He
         contemplates you for some time, in his socks.
       Ruth stirs porridge in the kitchen, and looks out of the window,
         northward.
       Martin leaves for the office in his coat. At the corner he turns
         toward the park.
       Nell is asleep in the attic. She shows promise.

 8:30  Ruth goes out for fish. She is the best of them.
       Nell plays scales in the parlour, softly, so that her grandfather
         won't hear.
       Albert goes to the parlour in his slippers, and winds the clock.

       Nell and Albert are alone in the parlour.
       "You always go out when I play," says Nell. "I know I'm not very
         good."
       "You hurry the same bar that Edie did," says Albert. "It was her
         cello. I go to the shed because I can hear it from there, and nobody
         can see my face."
       After a while Nell asks about the suitcase, and says that he has to
         tell Mum, or she will.
       You remember Edie. She dropped things, on purpose, mostly ham.

It's 9:00. The sun is in the kitchen. Where will you sleep?
  1  the bread bin              wanted by Nell
  2  the newspaper              wanted by Albert
  3  the recipe book
  4  the boots (stay)
  5  the basket

> the recipe book

You lie on the recipe book, at the page with the most stains.

 9:00  Nell eats toast in the kitchen, standing up, with the butter left
         out.

 9:30  In the attic, Nell works out how many weeks of groceries there are in
         a cello.
       Albert sits down in the kitchen with the crossword. He makes an
         excellent lap.

It's 10:00. The sun is in the kitchen. Where will you sleep?
  1  the bread bin
  2  the recipe book (stay)     wanted by Ruth
  3  Albert's knees             Albert will want to get up
  4  the basket

> the bread bin

You settle on the bread bin, in the shape of a loaf.

10:00  Ruth shakes sheets on the landing, ruining several good hollows.

10:30  Ruth makes a pie in the kitchen, from a recipe she knows by heart.
       Albert washes flowerpots in the shed, where he's in nobody's way.

It's 11:00. The sun is in the study. Where will you sleep?
  1  the letter                 wanted by Ruth
  2  the homework               wanted by Nell
  3  the typewriter
  4  the bread bin (stay)
  5  the basket

> the bread bin

The sun has moved on. You keep the bread bin, on principle.

11:00  Nell sits in the study with the causes of the Thirty Years' War.

11:30  In the study, Ruth copies the marine station's address onto an
         envelope. It takes her half an hour.

       Ruth and Nell are alone in the study.
       "I read your letter," says Nell. "I didn't know you knew things."
       Ruth says that it was all a long time ago, and then talks about rock
         pools for twenty minutes, with her hands.
       "Whatever happens," says Nell, "don't ever say you stayed because of
         me."
       You wake briefly at the word "prawn".

It's 12:00. The sun is in the study. Where will you sleep?
  1  the letter
  2  the homework
  3  the typewriter             wanted by Martin
  4  Nell's knees               Nell will want to get up
  5  the bread bin (stay)
  6  the basket

> Nell's knees

You climb onto Nell's knees. She whispers "oh no", and keeps very still.

12:00  Nell means to tidy her room, but that would involve standing up. It's
         out of the question.
       At the post office Ruth writes that she is honoured, but can't be
         spared. She comes home the long way, by the aquarium.
       Martin lets himself in at the back, and types "Dear Sirs" in the
         study, as quietly as he can.

       Martin and Nell are alone in the study.
       "I go through the park on Tuesdays, Dad," says Nell. "I've seen you.
         It's all right. Mr Harbottle says he'll give nine hundred for the
         cello."
       "Don't you dare," says Martin, in a voice that he has never even used
         about you and the butter. "I would sooner sell the roof."
       Somebody's nose runs. It isn't yours.

12:30  Everyone goes on as they were. So do you.

It's 1:00. The sun is in the parlour. Where will you sleep?
  1  the sheet music            wanted by Nell
  2  the wireless               wanted by Martin
  3  the jigsaw
  4  the cello case             wanted by Nell
  5  Nell's knees (stay)        Nell will want to get up
  6  the basket

> the wireless

You lie on the wireless, with one leg down over the dial.

 1:00  Nell plays the sarabande in the parlour. You happen to know what
         strings are made of.
       Albert eats a sandwich in the kitchen. He has taken the crusts, to
         save the loaf.

 1:30  Martin means to hear the cricket, and comes for the wireless. The
         knob is somewhere under your stomach. He knows better.
       Nell lies on the attic floor in the daytime. You have taught her all
         you can.

It's 2:00. The sun is in the parlour. Where will you sleep?
  1  the sheet music
  2  the wireless (stay)
  3  the jigsaw                 wanted by Albert
  4  the cello case             wanted by Nell
  5  the basket

> the sheet music

You lie on the sheet music. It's the only way to enjoy Bach.

 2:00  Ruth irons five office shirts in the kitchen.
       Martin climbs to the attic, where there's a transistor radio.
       Albert sits over the jigsaw in the parlour. One piece is missing. You
         know where.
       Nell leans on Martin in passing, as you would on a table leg.

 2:30  Nell polishes the cello in the parlour, and buckles it into its case.
       Albert rests his eyes in the study. It is amateur work, but sincere.

It's 3:00. The sun is on the landing. Where will you sleep?
  1  the laundry                wanted by Ruth
  2  the suitcase               wanted by Albert
  3  the cardigan
  4  the sheet music (stay)
  5  the basket

> the laundry

You lie on the clean laundry, choosing the darkest item.

 3:00  Ruth means to fold the washing, and comes for the laundry. It is no
         longer laundry. It is a bed.
       Martin goes out in his coat, so as to be seen coming home in it.
       Nell carries the cello to Harbottle's music shop, declines his offer,
         and has him fit a new A string.

 3:30  Ruth sits down on the top stair to darn a sock.
       On the landing, Albert gets his best suit out of a suitcase that is
         otherwise fully packed.

       Ruth and Albert are alone on the landing.
       "There's a room come free at Fairlawns," says Albert. "You'd have one
         less to think about."
       "I like thinking about you," says Ruth. "You stupid, stupid old man.
         Wherever I live, you live. Who do you suppose would do the tomatoes?"
       Albert gets out his handkerchief, and finds a great deal to do with
         it.
       Imagine worrying about being in the way.

It's 4:00. The sun is on the landing. Where will you sleep?
  1  the laundry (stay)         wanted by Nell
  2  the suitcase
  3  the cardigan               wanted by Martin
  4  Ruth's knees               Ruth will want to get up
  5  the basket

> the laundry

You turn round once, and go on with the laundry.

 4:00  Ruth peels potatoes in the kitchen. Nothing has ever come of
         potatoes.
       Martin changes into his cardigan on the landing, like a man who has
         had a long day.
       Albert walks to Fairlawns Rest Home in his best suit, to tell them
         that he is needed elsewhere.

 4:30  Nell means to get a towel and have a bath, and comes for the laundry.
         It is no longer laundry. It is a bed.
       Martin oils the mower in the shed. It has never been so well oiled.

It's 5:00. The sun is in the hall. Where will you sleep?
  1  the coat                   wanted by Martin
  2  the boots                  wanted by Albert
  3  the shopping bag           wanted by Ruth
  4  the laundry (stay)
  5  the basket

> the laundry

The sun has moved on. You keep the laundry, on principle.

 5:00  Ruth runs out for milk.
       Martin goes to the Plough, to make half a pint last.
       Nell washes her hair at the kitchen sink, and dries it on a tea
         towel.
       Albert puts on his boots, and goes to say good night to the
         seedlings.

 5:30  Ruth moves saucepans about in the kitchen.
       Nell asks Ruth whether limpets have faces. It seems that they do.

Six o'clock. You wake, of your own accord. Supper is fish pie. You are given
the skin, which is the point of it.

Martin says that the office was busy, and is kicked under the table.

Ruth answered her letter before she had talked it over with Martin. Somebody
else will count the limpets.

Nell has a new A string, and intends to use it. Not everything can go your
way.

Albert is staying with the family. He takes the soft middle slice of the loaf.

Some of them can look at each other now. It makes no difference to the plates.

They had 4 of the 7 conversations that they were avoiding. You had 8 of the 10
hours of sun, which is the figure that matters.

The day is over. Ask "what if" you had slept in the basket (or "what if 2",
from two o'clock on), take a "hint", go "back", go round "again", or "quit".

> without 11

Suppose that you had spent just your 11:00 nap in the basket.

Nobody would have done anything that they didn't do anyway.

                          As it was               In the basket
  Martin's job            pretended               pretended
  Ruth's letter           no                      no
  Nell's cello            kept                    kept
  Albert's suitcase       staying                 staying
  Conversations           4                       4
  Supper                  fish pie                fish pie
  Hours of sun            8                       8

You would have had just as much sun, so it comes to the same thing.
