# Reviews

## 2027-01-08, at 256fb8d
One bug, which is very rare. I found none in the hints.

### Bug: with one seed, the game never starts
- **Input:** `tmp/main --seed 975162009`. Or finish the week of `--seed 975162008`, and press `r`.
- **The right answer:** a week to play, at once, as for the seeds on either side. The program says
  that a seed may be from 0 to 4294967295.
- **What it did:** it drew nothing and used a whole processor, until I stopped it after five minutes.
  After `r`, the report froze, and neither `q` nor Ctrl-C ended it. It had to be killed.
- **How often:** it's the only one that I found in a partial check of a few hundred million seeds,
  so there are probably others. Every seed up to 1,000,000 makes its week, and those include all
  that the game picks when it's started without `--seed`.

### For the owner to decide
Cells are counted from the middle of the field.

1. **Should both ends of an asteroid's jump ever be hidden?** With `--seed 666`, log S09 on Tuesday,
   and follow it up on Wednesday. The poster asks for a `+` that steps 2 left and 1 down. With the
   stars held still, its first cell (2 left, 1 up) is `@` on both plates, and its second (4 left) is
   `+` on both. So it can't be seen to move, even with a hint, and that was the night's only
   exposure. Marking the `@` does link it. You allowed an asteroid to share a cell with a star, and
   to land where a faulty pixel was, so I don't call this a bug, but it sits badly with rule 6 in
   NOTES.md. In 165,742 follow-ups with no faulty pixel crossed out, both ends looked unchanged in 2,
   and at least one end did in about 1 in 90, as with `--seed 18`, S01, on Monday.
2. **Should a hint shade past the middle column?** This is the open question in NOTES.md. To see it,
   log S01 on Monday with `--seed 6`, follow it up on Tuesday and press `h`. The shading runs from 13
   left to 1 right, where the ticket says "to the middle column". It also tells a player more than
   the side, since a real asteroid is then in that last column on plate B. It happened in about 1 in
   40 hints for real asteroids.
3. **Should `q` ask first when the terminal is too small?** If the window shrinks below 80 by 24 in
   the middle of a week, the screen offers `q`, which ends the week without the usual "The week
   isn't saved." Making the window larger again brings the week back.

### What else I tried
- 150 games of 500 random moves each, with hints, the archive, dialogs, `s` and `r`. None panicked,
  and no text was cut short with "…".
- Each asteroid's follow-up for a second sighting, on every night and hour allowed, for seeds 0 to
  2,999. With the camera held still, it never left the field. No other asteroid had its step.
- On a real terminal: a second `h`, `h` behind the help, `H`, Ctrl-H and Home, shrinking and
  restoring the window during a hinted search, `r` after the largest seed, seeds that aren't allowed,
  and running with no terminal.
- Two trifles: `?` does nothing on the report, and `q` from the archive's help asks first even when
  the week is over.
