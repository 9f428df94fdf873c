> boots

You pour yourself into one boot, and put the remainder on the other.

 8:00  Albert means to see to his seedlings, and comes for the boots. He
         contemplates you for some time, in his socks.
       Ruth stirs porridge in the kitchen, and looks out of the window,
         northward.
       Martin leaves for the office in his coat. At the corner he turns
         toward the park.
       Nell is asleep in the attic. She shows promise.

 8:30  Ruth goes out for fish. She is the best of them.
       Nell plays scales in the parlour, softly, so that her grandfather
         won't hear.
       Albert goes to the parlour in his slippers, and winds the clock.

       Nell and Albert are alone in the parlour.
       "You always go out when I play," says Nell. "I know I'm not very
         good."
       "You hurry the same bar that Edie did," says Albert. "It was her
         cello. I go to the shed because I can hear it from there, and nobody
         can see my face."
       After a while Nell asks about the suitcase, and says that he has to
         tell Mum, or she will.
       You remember Edie. She dropped things, on purpose, mostly ham.

It's 9:00. The sun is in the kitchen. Where will you sleep?
  1  the bread bin              wanted by Nell
  2  the newspaper              wanted by Albert
  3  the recipe book
  4  the boots (stay)
  5  the basket

> newspaper

You lie on the newspaper, and the news stops.

 9:00  Nell eats toast in the kitchen, standing up, with the butter left
         out.

 9:30  Albert means to do the crossword, and comes for the newspaper. He can
         see 7 down and part of 12 across. The rest is fur.
       In the attic, Nell works out how many weeks of groceries there are in
         a cello.

It's 10:00. The sun is in the kitchen. Where will you sleep?
  1  the bread bin
  2  the newspaper (stay)
  3  the recipe book            wanted by Ruth
  4  the basket

> hint

You open one eye.
  Martin's job            open
  Ruth's letter           lost since your 8:00 nap
  Nell's cello            open
  Albert's suitcase       open

It's too late for a happy ending. (Try "back 8".)

> hint Ruth's letter

It's too late for Ruth's letter. (Try "back 8".)

> back 8

You must have dreamt it.

It's 8:00. The sun is in the hall. Where will you sleep?
  1  the coat                   wanted by Martin
  2  the boots                  wanted by Albert
  3  the shopping bag           wanted by Ruth
  4  the basket (stay)

> coat

You pull the coat off its chair and lie in it. It smells of park bench.

 8:00  Martin means to leave for the office, and comes for the coat. He
         lifts one sleeve, sees your ear move, and lays it down again.
       Ruth stirs porridge in the kitchen, and looks out of the window,
         northward.
       Nell is asleep in the attic. She shows promise.
       Albert puts on his boots, and goes to the shed to label seedlings for
         whoever has them next.

 8:30  Ruth goes out for fish. She is the best of them.
       Martin goes down to the shed to look for his old mackintosh. He
         doesn't hurry.
       Nell plays scales in the parlour, softly, so that her grandfather
         won't hear.

       Martin and Albert are alone in the shed.
       "Which bench?" says Albert. Martin says he doesn't know what he
         means.
       "When the foundry let me go, I had the one by the bandstand. Eleven
         weeks, with sandwiches."
       "By the duck pond," says Martin, eventually. "Since the third."
       "Draughty. Tell Ruth, lad. Her mother never minded about the job. She
         minded about the sandwiches."
       There were ducks all this time, and he brought back nothing.

It's 9:00. The sun is in the kitchen. Where will you sleep?
  1  the bread bin              wanted by Nell
  2  the newspaper              wanted by Albert
  3  the recipe book
  4  the coat (stay)
  5  the basket

> hint all

For a happy ending, anywhere will do this hour.
