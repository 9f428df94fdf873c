> coat

You pull the coat off its chair and lie in it. It smells of park bench.

 8:00  Martin means to leave for the office, and comes for the coat. He
         lifts one sleeve, sees your ear move, and lays it down again.
       Ruth stirs porridge in the kitchen, and looks out of the window,
         northward.
       Nell is asleep in the attic. She shows promise.
       Albert puts on his boots, and goes to the shed to label seedlings for
         whoever has them next.

 8:30  Ruth goes out for fish. She is the best of them.
       Martin goes down to the shed to look for his old mackintosh. He
         doesn't hurry.
       Nell plays scales in the parlour, softly, so that her grandfather
         won't hear.

       Martin and Albert are alone in the shed.
       "Which bench?" says Albert. Martin says he doesn't know what he
         means.
       "When the foundry let me go, I had the one by the bandstand. Eleven
         weeks, with sandwiches."
       "By the duck pond," says Martin, eventually. "Since the third."
       "Draughty. Tell Ruth, lad. Her mother never minded about the job. She
         minded about the sandwiches."
       There were ducks all this time, and he brought back nothing.

It's 9:00. The sun is in the kitchen. Where will you sleep?
  1  the bread bin              wanted by Nell
  2  the newspaper              wanted by Albert
  3  the recipe book
  4  the coat (stay)
  5  the basket

> recipe

You lie on the recipe book, at the page with the most stains.

 9:00  Nell eats toast in the kitchen, standing up, with the butter left
         out.

 9:30  In the attic, Nell works out how many weeks of groceries there are in
         a cello.
       Albert sits down in the kitchen with the crossword. He makes an
         excellent lap.

It's 10:00. The sun is in the kitchen. Where will you sleep?
  1  the bread bin
  2  the recipe book (stay)     wanted by Ruth
  3  Albert's knees             Albert will want to get up
  4  the basket

> bread

You settle on the bread bin, in the shape of a loaf.

10:00  Ruth shakes sheets on the landing, ruining several good hollows.
       Martin leaves for the office in a mackintosh that smells of creosote.

10:30  Ruth makes a pie in the kitchen, from a recipe she knows by heart.
       Albert washes flowerpots in the shed, where he's in nobody's way.

It's 11:00. The sun is in the study. Where will you sleep?
  1  the letter                 wanted by Ruth
  2  the homework               wanted by Nell
  3  the typewriter
  4  the bread bin (stay)
  5  the basket

> letter

You lie on the letter. It's thick paper, and has been handled a great deal.

11:00  Nell sits in the study with the causes of the Thirty Years' War.

11:30  Ruth means to copy out the address, and comes for the letter. She
         tries a corner. You put a paw on it, without waking.

       Ruth and Nell are alone in the study.
       "I read your letter," says Nell. "I didn't know you knew things."
       Ruth says that it was all a long time ago, and then talks about rock
         pools for twenty minutes, with her hands.
       "Whatever happens," says Nell, "don't ever say you stayed because of
         me."
       You wake briefly at the word "prawn".

It's 12:00. The sun is in the study. Where will you sleep?
  1  the letter (stay)
  2  the homework
  3  the typewriter             wanted by Martin
  4  Nell's knees               Nell will want to get up
  5  the basket

> typewriter

You subside onto the typewriter. It says "fjjjjjk".

12:00  Martin means to type applications, and comes for the typewriter. He
         says "Now, look here." You don't.
       Ruth stays at home and cleans the oven, with some violence.
       In the attic, Nell takes down the music college's poster.

12:30  Martin takes a pen to the kitchen table, and gets as far as "Dear".

       Ruth and Martin are alone in the kitchen.
       "There isn't any office," says Martin. "Well, there is. I'm just not
         in it."
       Ruth asks how long. He tells her. "I have been ironing those shirts,"
         she says, and then something is muffled by one of them.
       "So there's nothing to keep us here," she says slowly. "Martin, I've
         had a..." But that will take another half hour alone.
       Neither of them has mentioned how this affects the tins.

It's 1:00. The sun is in the parlour. Where will you sleep?
  1  the sheet music            wanted by Nell
  2  the wireless               wanted by Martin
  3  the jigsaw
  4  the cello case             wanted by Nell
  5  the typewriter (stay)
  6  the basket

> hint all

For a happy ending, try the wireless.

> jigsaw

You lie on the jigsaw. It's a harbour, or it was.

 1:00  Nell plays the sarabande in the parlour, one last time, twice.
       Albert eats a sandwich in the kitchen. He has taken the crusts, to
         save the loaf.
       Ruth and Martin have something to say, but not in front of Albert.
         The weather is gone into.

 1:30  Martin sits in the parlour with the cricket turned up.
       Nell lies on the attic floor in the daytime. You have taught her all
         you can.
       "Ruth," says Albert, and then, "it looks like rain." He won't say it
         until somebody younger makes him.

It's 2:00. The sun is in the parlour. Where will you sleep?
  1  the sheet music
  2  the wireless
  3  the jigsaw (stay)          wanted by Albert
  4  the cello case             wanted by Nell
  5  Martin's knees             Martin will want to get up
  6  the basket

> hint

You open one eye.
  Martin's job            safe since your 12:00 nap
  Ruth's letter           open
  Nell's cello            open
  Albert's suitcase       open

It's too late for a happy ending. (Try "back 1".)

> hint all

It's too late for a happy ending. (Try "back 1".)

> hint Ruth

For Ruth's letter, anywhere will do this hour.

> hint Nell

For Nell's cello, try the cello case or Martin's knees.

> hint Albert

For Albert's suitcase, try the cello case.

> hint job

Nothing more is needed for Martin's job.
