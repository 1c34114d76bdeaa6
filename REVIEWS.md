# Reviews

## 2027-01-08, at 256fb8d
One bug, which is very rare. I found none in the hints.

### Bug: with one seed, the game never starts
- **Input:** `tmp/main --seed 975162009`. Or finish the week of `--seed 975162008`, and press `r`.
- **The right answer:** a week to play, at once, as for the seeds on either side. The program says
  that a seed may be from 0 to 4294967295.
- **What it did:** it drew nothing and used a whole processor, until I stopped it after five minutes.
  After `r`, the report froze, and neither `q` nor Ctrl-C ended it. It had to be killed.
- **How often:** it's the only one that I found in a partial check of a few hundred million seeds,
  so there are probably others. Every seed up to 1,000,000 makes its week, and those include all
  that the game picks when it's started without `--seed`.

### For the owner to decide
Cells are counted from the middle of the field.

1. **Should both ends of an asteroid's jump ever be hidden?** With `--seed 666`, log S09 on Tuesday,
   and follow it up on Wednesday. The poster asks for a `+` that steps 2 left and 1 down. With the
   stars held still, its first cell (2 left, 1 up) is `@` on both plates, and its second (4 left) is
   `+` on both. So it can't be seen to move, even with a hint, and that was the night's only
   exposure. Marking the `@` does link it. You allowed an asteroid to share a cell with a star, and
   to land where a faulty pixel was, so I don't call this a bug, but it sits badly with rule 6 in
   NOTES.md. In 165,742 follow-ups with no faulty pixel crossed out, both ends looked unchanged in 2,
   and at least one end did in about 1 in 90, as with `--seed 18`, S01, on Monday.
2. **Should a hint shade past the middle column?** This is the open question in NOTES.md. To see it,
   log S01 on Monday with `--seed 6`, follow it up on Tuesday and press `h`. The shading runs from 13
   left to 1 right, where the ticket says "to the middle column". It also tells a player more than
   the side, since a real asteroid is then in that last column on plate B. It happened in about 1 in
   40 hints for real asteroids.
3. **Should `q` ask first when the terminal is too small?** If the window shrinks below 80 by 24 in
   the middle of a week, the screen offers `q`, which ends the week without the usual "The week
   isn't saved." Making the window larger again brings the week back.

### What else I tried
- 150 games of 500 random moves each, with hints, the archive, dialogs, `s` and `r`. None panicked,
  and no text was cut short with "…".
- Each asteroid's follow-up for a second sighting, on every night and hour allowed, for seeds 0 to
  2,999. With the camera held still, it never left the field. No other asteroid had its step.
- On a real terminal: a second `h`, `h` behind the help, `H`, Ctrl-H and Home, shrinking and
  restoring the window during a hinted search, `r` after the largest seed, seeds that aren't allowed,
  and running with no terminal.
- Two trifles: `?` does nothing on the report, and `q` from the archive's help asks first even when
  the week is over.

## 2027-01-08, a second review, at 22f0d70
Two small bugs. Both are in messages, and neither costs a point or an exposure. The code hasn't
changed since the review above, so its bug and its questions still stand. Cells are counted from the
middle of the field.

### Bug: a wrong mark on plate B can name the wrong thing
- **Input:** `--seed 54`. Log S04 on Monday, and follow it up on Tuesday. Press `a` to hold the
  camera still, pause on plate B with Space, and mark the `·` at 7 left and 1 up.
- **The right answer:** "That's a different asteroid". NOTES.md says that marking a wrong speck "says
  what it was", and the game invites a mark "on either plate". That speck is a passer-by, alone in
  its cell. With the stars held still it's at 4 left, and marking it there gets the right answer.
- **What it did:** it said "That's an ordinary star", of a speck that moves against the stars.
- **Two more,** each logged on Monday, followed up on Tuesday, and marked while paused on plate B:
  - `--seed 43`, S01, stars held still, 13 right and 1 down. A passer-by is called "a faulty pixel",
    and a pixel that isn't under the cursor on this plate is crossed out.
  - `--seed 7`, S02, camera held still, 1 right and 3 down. A faulty pixel is called "a different
    asteroid", and isn't crossed out, though NOTES.md says that one that's marked shows as ×.
- **How often:** in Tuesday's searches for 1,500 seeds, about 1 in 20 marks of a lone passer-by on
  plate B named something else. So did about 1 in 70 marks of any lone wrong speck there.

### Bug: a long list of cold trails is cut short
- **Input:** `--seed 1127`. Log every speck from Monday to Friday. On Tuesday, link S02 (1 left, 2
  up). On Wednesday, link S04 (18 right, 4 down) and then S07 (8 left, 2 up). Go on to Saturday.
- **The right answer:** "Gone cold:" names all 13 cases. The tickets ask that everything fit in 80 by
  24, and a test is called "there's room to name every trail that goes cold".
- **What it did:** the message ended "S16, S17,…", and S19 left the logbook without being named.
- **How often:** hardly ever. It takes 13 trails that go cold together on the overcast night. Logging
  everything, with no links, gave 12 at most for the first million seeds, and 12 fit.

### For the owner to decide
4. **Should two other specks be able to act out the wanted step?** With `--seed 20`, log S01 on
   Monday, and follow it up on Tuesday. The poster asks for a `*` that steps 2 left and 1 down, with
   the stars held still. A `*` at 2 right seems to do just that, inside the shading. But it's two
   faulty pixels, one on each plate, and marking it wastes the exposure. The real one is at 8 right
   and 1 up. Holding the camera still shows the difference, so I don't call this a bug, but the
   search's advice is only "Check the step". With no pixel crossed out, about 1 in 66 of 34,937
   Tuesday searches had such a double. In a sixth of those, one of the two was a passer-by.

### What else I tried
- A script played 100 weeks on a real terminal, going only by the screen, including the two largest
  seeds. It told every queued speck's kind rightly, and its own search for the best plan always
  agreed with the possible score. In 97 weeks it followed the report's plan to exactly that score,
  and then read the whole archive. In the other three it lost a toss-up between two likely specks.
- Ctrl-Z and `fg` in a search, closing the terminal, redirected input and output, pasted text, a held
  arrow key, other terminals' codes for keys, 16 colors, no colors, and a window of 500 by 200.
- One trifle: Alt with a letter acts as that letter, so Alt-D discards a case.
