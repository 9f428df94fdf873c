> coat

You pull the coat off its chair and lie in it. It smells of park bench.

 8:00  Martin means to leave for the office, and comes for the coat. He
         lifts one sleeve, sees your ear move, and lays it down again.
       Ruth stirs porridge in the kitchen, and looks out of the window,
         northward.
       Nell is asleep in the attic. She shows promise.
       Albert puts on his boots, and goes to the shed to label seedlings for
         whoever has them next.

 8:30  Ruth goes out for fish. She is the best of them.
       Martin goes down to the shed to look for his old mackintosh. He
         doesn't hurry.
       Nell plays scales in the parlour, softly, so that her grandfather
         won't hear.

       Martin and Albert are alone in the shed.
       "Which bench?" says Albert. Martin says he doesn't know what he
         means.
       "When the foundry let me go, I had the one by the bandstand. Eleven
         weeks, with sandwiches."
       "By the duck pond," says Martin, eventually. "Since the third."
       "Draughty. Tell Ruth, lad. Her mother never minded about the job. She
         minded about the sandwiches."
       There were ducks all this time, and he brought back nothing.

It's 9:00. The sun is in the kitchen. Where will you sleep?
  1  the bread bin              wanted by Nell
  2  the newspaper              wanted by Albert
  3  the recipe book
  4  the coat (stay)
  5  the basket

> newspaper

You lie on the newspaper, and the news stops.

 9:00  Nell eats toast in the kitchen, standing up, with the butter left
         out.

 9:30  Albert means to do the crossword, and comes for the newspaper. He can
         see 7 down and part of 12 across. The rest is fur.
       In the attic, Nell works out how many weeks of groceries there are in
         a cello.

It's 10:00. The sun is in the kitchen. Where will you sleep?
  1  the bread bin
  2  the newspaper (stay)
  3  the recipe book            wanted by Ruth
  4  the basket

> recipe

You lie on the recipe book, at the page with the most stains.

10:00  Ruth shakes sheets on the landing, ruining several good hollows.
       Martin leaves for the office in a mackintosh that smells of creosote.
       Albert climbs to the attic, for a crossword from the old newspapers
         in the trunk.

       Nell and Albert are alone in the attic.
       "You always go out when I play," says Nell. "I know I'm not very
         good."
       "You hurry the same bar that Edie did," says Albert. "It was her
         cello. I go to the shed because I can hear it from there, and nobody
         can see my face."
       After a while Nell asks about the suitcase, and says that he has to
         tell Mum, or she will.
       You remember Edie. She dropped things, on purpose, mostly ham.

10:30  Ruth means to make a pie, and comes for the recipe book. She can read
         "take two" and "until golden". You are the method.
       Albert washes flowerpots in the shed, where he's in nobody's way.

It's 11:00. The sun is in the study. Where will you sleep?
  1  the letter                 wanted by Ruth
  2  the homework               wanted by Nell
  3  the typewriter
  4  the recipe book (stay)
  5  the basket

> letter

You lie on the letter. It's thick paper, and has been handled a great deal.

11:00  Ruth settles for soup, and goes down to the shed for onions.
       Nell sits in the study with the causes of the Thirty Years' War.

       Ruth and Albert are alone in the shed.
       "There's a room come free at Fairlawns," says Albert. "You'd have one
         less to think about."
       "I like thinking about you," says Ruth. "You stupid, stupid old man.
         Wherever I live, you live. Who do you suppose would do the tomatoes?"
       Albert gets out his handkerchief, and finds a great deal to do with
         it.
       Imagine worrying about being in the way.

11:30  Ruth means to copy out the address, and comes for the letter. She
         tries a corner. You put a paw on it, without waking.

       Ruth and Nell are alone in the study.
       "I read your letter," says Nell. "I didn't know you knew things."
       Ruth says that it was all a long time ago, and then talks about rock
         pools for twenty minutes, with her hands.
       "Whatever happens," says Nell, "don't ever say you stayed because of
         me."
       You wake briefly at the word "prawn".

It's 12:00. The sun is in the study. Where will you sleep?
  1  the letter (stay)
  2  the homework
  3  the typewriter             wanted by Martin
  4  Nell's knees               Nell will want to get up
  5  the basket

> typewriter

You subside onto the typewriter. It says "fjjjjjk".

12:00  Martin means to type applications, and comes for the typewriter. He
         says "Now, look here." You don't.
       Ruth stays at home and cleans the oven, with some violence.
       In the attic, Nell takes down the music college's poster.

12:30  Martin takes a pen to the kitchen table, and gets as far as "Dear".

       Ruth and Martin are alone in the kitchen.
       "There isn't any office," says Martin. "Well, there is. I'm just not
         in it."
       Ruth asks how long. He tells her. "I have been ironing those shirts,"
         she says, and then something is muffled by one of them.
       "So there's nothing to keep us here," she says slowly. "Martin, I've
         had a..." But that will take another half hour alone.
       Neither of them has mentioned how this affects the tins.

It's 1:00. The sun is in the parlour. Where will you sleep?
  1  the sheet music            wanted by Nell
  2  the wireless               wanted by Martin
  3  the jigsaw
  4  the cello case             wanted by Nell
  5  the typewriter (stay)
  6  the basket

> wireless

You lie on the wireless, with one leg down over the dial.

 1:00  Nell plays the sarabande in the parlour, one last time, twice.
       Albert eats a sandwich in the kitchen. He has taken the crusts, to
         save the loaf.
       Ruth and Martin have something to say, but not in front of Albert.
         The weather is gone into.

 1:30  Martin means to hear the cricket, and comes for the wireless. The
         knob is somewhere under your stomach. He knows better.
       Nell lies on the attic floor in the daytime. You have taught her all
         you can.
       Ruth picks a thread off Albert, and goes on picking after it's gone.

It's 2:00. The sun is in the parlour. Where will you sleep?
  1  the sheet music
  2  the wireless (stay)
  3  the jigsaw                 wanted by Albert
  4  the cello case             wanted by Nell
  5  the basket

> jigsaw

You lie on the jigsaw. It's a harbour, or it was.

 2:00  Albert means to finish the sky, and comes for the jigsaw. The sky is
         under you, where it belongs.
       Ruth irons in the kitchen. She leaves out the office shirts.
       Martin climbs to the attic, where there's a transistor radio.

       Martin and Nell are alone in the attic.
       "I go through the park on Tuesdays, Dad," says Nell. "I've seen you.
         It's all right. Mr Harbottle says he'll give nine hundred for the
         cello."
       "Don't you dare," says Martin, in a voice that he has never even used
         about you and the butter. "I would sooner sell the roof."
       Somebody's nose runs. It isn't yours.

 2:30  Nell polishes the cello in the parlour, and buckles it into its case.
       Albert goes to be useful in the kitchen, and dries some dishes that
         were dry.

It's 3:00. The sun is on the landing. Where will you sleep?
  1  the laundry                wanted by Ruth
  2  the suitcase               wanted by Albert
  3  the cardigan
  4  the jigsaw (stay)
  5  the basket

> cardigan

You knead the cardigan until it submits.

 3:00  Ruth folds the laundry on the landing, until it is no use to anyone.
       Martin goes out in his coat to read the vacancies at the library, by
         the front door.
       Nell carries the cello to Harbottle's music shop, declines his offer,
         and has him fit a new A string.

 3:30  Ruth does the accounts in the study. They are no better, but they
         make sense now.
       On the landing, Albert gets his best suit out of the suitcase, and
         then everything else.

It's 4:00. The sun is on the landing. Where will you sleep?
  1  the laundry                wanted by Nell
  2  the suitcase
  3  the cardigan (stay)        wanted by Martin
  4  the basket

> stay

You turn round once, and go on with the cardigan.

 4:00  Martin means to change out of his suit, and comes for the cardigan.
         You have a claw through each cuff. He stands there with his arms half
         out.
       Ruth peels potatoes in the kitchen. Nothing has ever come of
         potatoes.
       Albert walks to Fairlawns Rest Home in his best suit, to tell them
         that he is needed elsewhere.

 4:30  Martin stands by the kitchen stove in his shirtsleeves. He is
         learning.
       Nell takes a towel from the landing and gets wet all over, on
         purpose.

       Ruth and Martin are alone in the kitchen.
       Ruth tells Martin that the marine station on Skerra wants her for
         three years, to count limpets. "I thought you couldn't leave the
         office."
       "I've left it extremely," says Martin. "Ruth, I can look at ducks
         anywhere."
       She laughs until she has to hold on to something. You fold one ear
         down.

It's 5:00. The sun is in the hall. Where will you sleep?
  1  the coat                   wanted by Martin
  2  the boots                  wanted by Albert
  3  the shopping bag           wanted by Ruth
  4  the cardigan (stay)
  5  the basket

> boots

You pour yourself into one boot, and put the remainder on the other.

 5:00  Albert means to shut up the shed, and comes for the boots. He
         contemplates you for some time, in his socks.
       Ruth goes back to the study, addresses a clean envelope, and checks
         it against the letter, twice.
       Martin goes to the Plough, to make half a pint last.
       Nell sits at the parlour window, fingering a tune on her arm.

 5:30  Ruth runs for the last post, and catches it. She has written YES.
       Albert lights the parlour fire. Somebody has finally had an idea.
       Albert hums a bar at Nell, too fast. She hums it back.

Six o'clock. You wake, of your own accord. Supper is soup, with the fish in
it. You are given the skin.

Martin has two helpings. He hasn't set his alarm.

Ruth is going to Skerra, and so is the furniture. It is an island. It is
surrounded by fish.

Nell has a new A string, and intends to use it. Not everything can go your
way.

Albert is staying with the family. He takes the soft middle slice of the loaf.

Everybody talks at once. Afterward Nell plays, with the door open, and Albert
stays in the room. "And that cat," says Ruth, "has done nothing all day."

They had 7 of the 7 conversations that they were avoiding. You had 10 of the
10 hours of sun, which is the figure that matters.

The day is over. Ask "what if" you had slept in the basket (or "what if 2",
from two o'clock on), take a "hint", go "back", go round "again", or "quit".

> without noon

Suppose that you had spent just your 12:00 nap in the basket.

12:00  Martin lets himself in at the back, and types "Dear Sirs" in the
         study, as quietly as he can.
 2:00  Ruth irons five office shirts in the kitchen.
 3:00  Martin goes out in his coat, so as to be seen coming home in it.
 3:30  Ruth does the accounts in the study. They don't come out, and she
         can't see why.
 5:30  Ruth catches the last post. She has written that she is honoured, but
         can't be spared.

These conversations would never have happened:
 4:30  Ruth and Martin, about the marine station

                          As it was               In the basket
  Martin's job            owned up to             owned up to
  Ruth's letter           yes                     no
  Nell's cello            kept                    kept
  Albert's suitcase       staying                 staying
  Conversations           7                       6
  Supper                  fish soup               fish soup
  Hours of sun            10                      9

You would have had less sun. It doesn't bear thinking about.

> hint

You open one eye.
  Martin's job            safe since your 12:00 nap
  Ruth's letter           safe since your 4:00 nap
  Nell's cello            safe since your 1:00 nap
  Albert's suitcase       safe since your 10:00 nap

Nothing more is needed for a happy ending.

> back 4

You must have dreamt it.

It's 4:00. The sun is on the landing. Where will you sleep?
  1  the laundry                wanted by Nell
  2  the suitcase
  3  the cardigan (stay)        wanted by Martin
  4  the basket

> without noon

It's too early to wonder. Ask after supper.

> basket

You get into the basket. It was bought for you, but it's otherwise sound.

 4:00  Ruth peels potatoes in the kitchen. Nothing has ever come of
         potatoes.
       Martin changes into his cardigan on the landing, and hangs the suit
         at the back.
       Albert walks to Fairlawns Rest Home in his best suit, to tell them
         that he is needed elsewhere.

 4:30  Martin oils the mower in the shed. It has never been so well oiled.
       Nell takes a towel from the landing and gets wet all over, on
         purpose.

It's 5:00. The sun is in the hall. Where will you sleep?
  1  the coat                   wanted by Martin
  2  the boots                  wanted by Albert
  3  the shopping bag           wanted by Ruth
  4  the basket (stay)

> basket

You remain in the basket. Events are left to themselves.

 5:00  Ruth goes back to the study, addresses a clean envelope, and checks
         it against the letter, twice.
       Martin goes to the Plough, to make half a pint last.
       Nell sits at the parlour window, fingering a tune on her arm.
       Albert puts on his boots, and goes to say good night to the
         seedlings.

 5:30  Ruth catches the last post. She has written that she is honoured, but
         can't be spared.

Six o'clock. You wake, of your own accord. Supper is soup, with the fish in
it. You are given the skin.

Martin has two helpings. He hasn't set his alarm.

Ruth answered her letter before she had talked it over with Martin. Somebody
else will count the limpets.

Nell has a new A string, and intends to use it. Not everything can go your
way.

Albert is staying with the family. He takes the soft middle slice of the loaf.

Some of them can look at each other now. It makes no difference to the plates.

They had 6 of the 7 conversations that they were avoiding. You had 8 of the 10
hours of sun, which is the figure that matters.

The day is over. Ask "what if" you had slept in the basket (or "what if 2",
from two o'clock on), take a "hint", go "back", go round "again", or "quit".

> without 4

You did sleep in the basket at 4:00. This is what happened.

> without 1

Suppose that you had spent just your 1:00 nap in the basket.

 1:30  Martin sits in the parlour with the cricket turned up.
 3:00  Nell carries the cello to Harbottle's music shop, and accepts his
         offer. The case is lighter on the way home.

These conversations would never have happened:
 2:00  Martin and Nell, about the price of a cello

                          As it was               In the basket
  Martin's job            owned up to             owned up to
  Ruth's letter           no                      no
  Nell's cello            kept                    sold
  Albert's suitcase       staying                 staying
  Conversations           6                       5
  Supper                  fish soup               fish soup
  Hours of sun            8                       7

You would have had less sun. It doesn't bear thinking about.

> look

The day is over. Ask "what if" you had slept in the basket (or "what if 2",
from two o'clock on), take a "hint", go "back", go round "again", or "quit".
