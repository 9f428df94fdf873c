> letter

The letter would be in the study, and the sun isn't.

> Ruth

Ruth isn't sitting in the hall, and so has no knees to speak of.

> cardigan

The cardigan would be on the landing, and the sun isn't.

> 5

You ignore that, as you would anything. (Try "look" or "help".)

> 0

You ignore that, as you would anything. (Try "look" or "help".)

> knees

You ignore that, as you would anything. (Try "look" or "help".)

> 4

You remain in the basket. Events are left to themselves.

 8:00  Ruth stirs porridge in the kitchen, and looks out of the window,
         northward.
       Martin leaves for the office in his coat. At the corner he turns
         toward the park.
       Nell is asleep in the attic. She shows promise.
       Albert puts on his boots, and goes to the shed to label seedlings for
         whoever has them next.

 8:30  Ruth goes out for fish. She is the best of them.
       Nell plays scales in the parlour, softly, so that her grandfather
         won't hear.

It's 9:00. The sun is in the kitchen. Where will you sleep?
  1  the bread bin              wanted by Nell
  2  the newspaper              wanted by Albert
  3  the recipe book
  4  the basket (stay)

> z

You remain in the basket. Events are left to themselves.

 9:00  Nell eats toast in the kitchen, standing up, with the butter left
         out.

 9:30  In the attic, Nell works out how many weeks of groceries there are in
         a cello.
       Albert sits down in the kitchen with the crossword. He makes an
         excellent lap.

It's 10:00. The sun is in the kitchen. Where will you sleep?
  1  the bread bin
  2  the recipe book            wanted by Ruth
  3  Albert's knees             Albert will want to get up
  4  the basket (stay)

> newspaper

Somebody has got the newspaper already. One doesn't scuffle.

> Sleep on Albert's lap!

You climb onto Albert's knees. He has had eighty years to get them right.

10:00  Ruth shakes sheets on the landing, ruining several good hollows.

10:30  Albert means to wash flowerpots, but that would involve standing up.
         It's out of the question.
       Ruth makes a pie in the kitchen, from a recipe she knows by heart.
       "Ruth," says Albert, and then, "it looks like rain." He won't say it
         until somebody younger makes him.

It's 11:00. The sun is in the study. Where will you sleep?
  1  the letter                 wanted by Ruth
  2  the homework               wanted by Nell
  3  the typewriter
  4  Albert's knees (stay)      Albert will want to get up
  5  the basket

> stay put

The sun has moved on. You keep Albert's knees, on principle.

11:00  Nell sits in the study with the causes of the Thirty Years' War.

11:30  In the study, Ruth copies the marine station's address onto an
         envelope. It takes her half an hour.

       Ruth and Nell are alone in the study.
       "I read your letter," says Nell. "I didn't know you knew things."
       Ruth says that it was all a long time ago, and then talks about rock
         pools for twenty minutes, with her hands.
       "Whatever happens," says Nell, "don't ever say you stayed because of
         me."
       You wake briefly at the word "prawn".

It's 12:00. The sun is in the study. Where will you sleep?
  1  the letter
  2  the homework
  3  the typewriter             wanted by Martin
  4  Nell's knees               Nell will want to get up
  5  Albert's knees (stay)      Albert will want to get up
  6  the basket

> 

It's 12:00. The sun is in the study. Where will you sleep?
  1  the letter
  2  the homework
  3  the typewriter             wanted by Martin
  4  Nell's knees               Nell will want to get up
  5  Albert's knees (stay)      Albert will want to get up
  6  the basket
