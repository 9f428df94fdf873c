> hint

You open one eye.
  Martin's job            open
  Ruth's letter           open
  Nell's cello            open
  Albert's suitcase       open

There's still time for a happy ending. (Try "hint all".)

> hint all

For a happy ending, try the coat.

> hint Ruth

For Ruth's letter, try the coat.

> hint cello

For Nell's cello, anywhere will do this hour.

> back

You haven't slept that far.

> look

It's 8:00. The sun is in the hall. Where will you sleep?
  1  the coat                   wanted by Martin
  2  the boots                  wanted by Albert
  3  the shopping bag           wanted by Ruth
  4  the basket (stay)
