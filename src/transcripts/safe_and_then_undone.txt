> coat

You pull the coat off its chair and lie in it. It smells of park bench.

 8:00  Martin means to leave for the office, and comes for the coat. He
         lifts one sleeve, sees your ear move, and lays it down again.
       Ruth stirs porridge in the kitchen, and looks out of the window,
         northward.
       Nell is asleep in the attic. She shows promise.
       Albert puts on his boots, and goes to the shed to label seedlings for
         whoever has them next.

 8:30  Ruth goes out for fish. She is the best of them.
       Martin goes down to the shed to look for his old mackintosh. He
         doesn't hurry.
       Nell plays scales in the parlour, softly, so that her grandfather
         won't hear.

       Martin and Albert are alone in the shed.
       "Which bench?" says Albert. Martin says he doesn't know what he
         means.
       "When the foundry let me go, I had the one by the bandstand. Eleven
         weeks, with sandwiches."
       "By the duck pond," says Martin, eventually. "Since the third."
       "Draughty. Tell Ruth, lad. Her mother never minded about the job. She
         minded about the sandwiches."
       There were ducks all this time, and he brought back nothing.

It's 9:00. The sun is in the kitchen. Where will you sleep?
  1  the bread bin              wanted by Nell
  2  the newspaper              wanted by Albert
  3  the recipe book
  4  the coat (stay)
  5  the basket

> newspaper

You lie on the newspaper, and the news stops.

 9:00  Nell eats toast in the kitchen, standing up, with the butter left
         out.

 9:30  Albert means to do the crossword, and comes for the newspaper. He can
         see 7 down and part of 12 across. The rest is fur.
       In the attic, Nell works out how many weeks of groceries there are in
         a cello.

It's 10:00. The sun is in the kitchen. Where will you sleep?
  1  the bread bin
  2  the newspaper (stay)
  3  the recipe book            wanted by Ruth
  4  the basket

> recipe

You lie on the recipe book, at the page with the most stains.

10:00  Ruth shakes sheets on the landing, ruining several good hollows.
       Martin leaves for the office in a mackintosh that smells of creosote.
       Albert climbs to the attic, for a crossword from the old newspapers
         in the trunk.

       Nell and Albert are alone in the attic.
       "You always go out when I play," says Nell. "I know I'm not very
         good."
       "You hurry the same bar that Edie did," says Albert. "It was her
         cello. I go to the shed because I can hear it from there, and nobody
         can see my face."
       After a while Nell asks about the suitcase, and says that he has to
         tell Mum, or she will.
       You remember Edie. She dropped things, on purpose, mostly ham.

10:30  Ruth means to make a pie, and comes for the recipe book. She can read
         "take two" and "until golden". You are the method.
       Albert washes flowerpots in the shed, where he's in nobody's way.

It's 11:00. The sun is in the study. Where will you sleep?
  1  the letter                 wanted by Ruth
  2  the homework               wanted by Nell
  3  the typewriter
  4  the recipe book (stay)
  5  the basket

> hint

You open one eye.
  Martin's job            open
  Ruth's letter           open
  Nell's cello            open
  Albert's suitcase       safe since your 10:00 nap

There's still time for a happy ending. (Try "hint all".)

> hint Albert

Nothing more is needed for Albert's suitcase.

> hint all

For a happy ending, try the letter.

> undo

You must have dreamt it.

It's 10:00. The sun is in the kitchen. Where will you sleep?
  1  the bread bin
  2  the newspaper (stay)
  3  the recipe book            wanted by Ruth
  4  the basket

> hint

You open one eye.
  Martin's job            open
  Ruth's letter           open
  Nell's cello            open
  Albert's suitcase       open

There's still time for a happy ending. (Try "hint all".)

> stay

You turn round once, and go on with the newspaper.

10:00  Ruth shakes sheets on the landing, ruining several good hollows.
       Martin leaves for the office in a mackintosh that smells of creosote.
       Albert climbs to the attic, for a crossword from the old newspapers
         in the trunk.

       Nell and Albert are alone in the attic.
       "You always go out when I play," says Nell. "I know I'm not very
         good."
       "You hurry the same bar that Edie did," says Albert. "It was her
         cello. I go to the shed because I can hear it from there, and nobody
         can see my face."
       After a while Nell asks about the suitcase, and says that he has to
         tell Mum, or she will.
       You remember Edie. She dropped things, on purpose, mostly ham.

10:30  Ruth makes a pie in the kitchen, from a recipe she knows by heart.
       Albert washes flowerpots in the shed, where he's in nobody's way.

It's 11:00. The sun is in the study. Where will you sleep?
  1  the letter                 wanted by Ruth
  2  the homework               wanted by Nell
  3  the typewriter
  4  the newspaper (stay)
  5  the basket
