# Notes

## Rules that must always hold
1. Every seed from 0 to 4294967295 gives a week at once, and no change to the game gives it another.
2. Every field shows the same sky through the same camera. Stars keep their places, faulty pixels
   keep theirs on the camera, and nothing that I do changes either.
3. I can tell what a speck is by looking: an asteroid moves against both the stars and the camera, a
   faulty pixel stays with the camera, and a variable star changes in place. A crowded follow-up can
   deceive me in the ways that README.md gives. But with the stars held still, no steady star or
   other asteroid, by itself, hides either end of my asteroid's jump.
4. I get a discovery for three sightings of the same real asteroid, and for nothing less.
5. I never take more follow-up exposures than the night allows, and a refused one costs nothing.
6. The logbook gives me a deadline exactly when the case, if real, can still be discovered, and no
   follow-up is allowed that couldn't lead there.
7. The search area grows for every night that I put a trail off.
8. The search is fair: a real asteroid is inside the shading on both plates, whichever I hold still.
   With the stars held still, all of the search area is on the screen.
9. Marking my asteroid links it, and a wrong mark tells me truly what I marked. A mark takes the
   case's own speck first, on either plate, whatever shares its cell. Otherwise it goes by the plate
   that's showing, paused or blinking, and by the other only if that cell is empty. There it names
   an asteroid before a faulty pixel, and that before a star. It crosses out a pixel exactly when it
   names that one.
10. I never get more than two hints in a week, or one in a search. A hint costs no exposure and no
    point, and changes no deadline.
11. A hint points to the asteroid's side on plate A, or on plate B if it starts in the middle
    column. Its shading runs from that edge to the middle column, and past it just far enough to
    hold the jump. Junk gets the hint that an asteroid with its step might get.
12. The archive never gives away what an open case is or where it's going, and never shows a speck
    that hasn't arrived. A linked pair is answered at once, since the link has told me already.
13. Looking through the archive costs nothing, and changes nothing in my week.
14. No way of playing beats the possible score. Following the plan that the report shows, with all
    the junk discarded, earns exactly that.
15. `q` never ends an unfinished week until I've said yes.
16. No key changes my week while the window is too small.

## Other rules

### The week
- Every week has the same weather in a different order: three nights with 3 exposures, two with 2,
  one with 1 and one that's overcast. Monday has 2 and Sunday has 3.
- Five specks arrive each night, except on the overcast night and on Sunday. At least two are
  asteroids. A near-Earth asteroid never arrives on the night before the overcast one.
- "Mon 01:00" means the small hours of Monday night.
- "Gone cold:" names every trail that has just gone cold. Only if that wouldn't fit, the night's
  message drops "The dome stays shut", and then its counts of exposures and new specks.

### The logbook
- The logbook gives a speck's family by its apparent step, so logged junk has one too. A variable
  star is listed as "no motion", and has a Trojan's points and wait.
- A logged case can still be discarded, even if it's "too late", and junk still earns its point.
- Following up a queued speck also logs it.
- A follow-up that can't lead to a discovery is blamed on the clouds only if there's no other reason
  to refuse it. On Sunday, a case with one sighting is told that there's only one night left.

### The field
- The telescope's move between two plates never slides anything into the cell that an asteroid
  leaves. So a queued asteroid's cell goes dark on plate B, whichever is held still.
- Other asteroids cross the follow-up fields. They take a different step, and can't be discovered.
- A known faulty pixel shows as × only when it's alone in its cell.
- In a follow-up, the shading and its corners belong to the sky: with the camera held still, they
  shift with the stars on plate B. Any part that shifts off the field isn't drawn. The cursor, and
  the box around a speck, belong to the screen.

### Hints
- Junk's side has nothing to do with where the junk is. It's the same in each of that case's
  searches, as a real asteroid's is, and after `s`.
- Where several reasons to refuse a hint apply, the first of these is given: it's the case's first
  night, this search has had one, none are left. A refused hint isn't used up.
- A hint leaves the cursor, the plate, what's held still and the blinking alone. The archive and a
  case's details always give the full search area.

### The archive
- It opens on the selected case's latest pair, or else on the first row. It's blinking or paused, as
  the desk was, and leaving it puts the desk back just as it was, including the last message.
- A wrong mark and giving up are both "missed".
- A queue's pair has the desk's box, and a follow-up has that night's shading and no cursor. Faulty
  pixels that I know by now show as ×.

### The report, and quitting
- Junk that I left doesn't stop the report from showing my own plan. But the supervisor says "Nobody
  could have done better" only for the possible score, junk included.
- "Play another week" uses the next seed, and 0 comes after 4294967295.
- `q` works in every dialog, and saying no brings that dialog back. Quitting prints the score and
  the seed, and the possible score too once the week is over.
