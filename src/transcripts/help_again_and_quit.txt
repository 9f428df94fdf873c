> help

Each hour, choose somewhere to sleep in the sunlit room. Whoever needs what
you're lying on will do something else instead, and whoever you're lying on
will stay put. Two people who are left alone in a room may finally talk.

  2, or coat  sleep there for an hour
  stay        sleep on where you are, sun or no sun
  basket      sleep in nobody's way
  listen      hear everyone's plans and fallbacks; takes no time
  look        see the choices again
  what if     after supper, compare the day with one in the basket
  what if 2   the same, going to the basket at two o'clock
  without 9   the same, with just the nine o'clock nap in the basket
  hint        see what's safe, lost or still open; takes no time
  hint Ruth   where to sleep for Ruth's sake, or anyone else's
  hint all    where to sleep for a happy ending
  back        take back the last nap
  back 11     take back the eleven o'clock nap, and all later ones
  again       start the day over
  quit        leave

> 1

You pull the coat off its chair and lie in it. It smells of park bench.

 8:00  Martin means to leave for the office, and comes for the coat. He
         lifts one sleeve, sees your ear move, and lays it down again.
       Ruth stirs porridge in the kitchen, and looks out of the window,
         northward.
       Nell is asleep in the attic. She shows promise.
       Albert puts on his boots, and goes to the shed to label seedlings for
         whoever has them next.

 8:30  Ruth goes out for fish. She is the best of them.
       Martin goes down to the shed to look for his old mackintosh. He
         doesn't hurry.
       Nell plays scales in the parlour, softly, so that her grandfather
         won't hear.

       Martin and Albert are alone in the shed.
       "Which bench?" says Albert. Martin says he doesn't know what he
         means.
       "When the foundry let me go, I had the one by the bandstand. Eleven
         weeks, with sandwiches."
       "By the duck pond," says Martin, eventually. "Since the third."
       "Draughty. Tell Ruth, lad. Her mother never minded about the job. She
         minded about the sandwiches."
       There were ducks all this time, and he brought back nothing.

It's 9:00. The sun is in the kitchen. Where will you sleep?
  1  the bread bin              wanted by Nell
  2  the newspaper              wanted by Albert
  3  the recipe book
  4  the coat (stay)
  5  the basket

> again

It's morning. For a cat, it is always the same one.

It's 8:00. The sun is in the hall. Where will you sleep?
  1  the coat                   wanted by Martin
  2  the boots                  wanted by Albert
  3  the shopping bag           wanted by Ruth
  4  the basket (stay)

> back

You haven't slept that far.

> 2

You pour yourself into one boot, and put the remainder on the other.

 8:00  Albert means to see to his seedlings, and comes for the boots. He
         contemplates you for some time, in his socks.
       Ruth stirs porridge in the kitchen, and looks out of the window,
         northward.
       Martin leaves for the office in his coat. At the corner he turns
         toward the park.
       Nell is asleep in the attic. She shows promise.

 8:30  Ruth goes out for fish. She is the best of them.
       Nell plays scales in the parlour, softly, so that her grandfather
         won't hear.
       Albert goes to the parlour in his slippers, and winds the clock.

       Nell and Albert are alone in the parlour.
       "You always go out when I play," says Nell. "I know I'm not very
         good."
       "You hurry the same bar that Edie did," says Albert. "It was her
         cello. I go to the shed because I can hear it from there, and nobody
         can see my face."
       After a while Nell asks about the suitcase, and says that he has to
         tell Mum, or she will.
       You remember Edie. She dropped things, on purpose, mostly ham.

It's 9:00. The sun is in the kitchen. Where will you sleep?
  1  the bread bin              wanted by Nell
  2  the newspaper              wanted by Albert
  3  the recipe book
  4  the boots (stay)
  5  the basket

> restart

It's morning. For a cat, it is always the same one.

It's 8:00. The sun is in the hall. Where will you sleep?
  1  the coat                   wanted by Martin
  2  the boots                  wanted by Albert
  3  the shopping bag           wanted by Ruth
  4  the basket (stay)

> quit

You leave, without saying why.
> coat
