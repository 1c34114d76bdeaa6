# Notes

## Open questions
None.

## Rules that must always hold
1. Every field shows the same sky through the same camera. Stars keep their places, faulty pixels
   keep theirs on the camera, and nothing that I do changes either.
2. I get a discovery for three sightings of the same real asteroid, and for nothing less.
3. I never take more follow-up exposures than the night allows, and a refused one costs nothing.
4. The search area grows for every night that I put a trail off.
5. The search is fair: a real asteroid is inside the shading on both plates, whichever I hold still,
   and marking it links it. With the stars held still, all of the search area is on the screen.
6. I can tell what a speck is by looking: an asteroid moves against both the stars and the camera, a
   faulty pixel stays with the camera, and a variable star changes in place. But a crowded
   follow-up can deceive me, as real plates do. A variable star or a faulty pixel may hide an end of
   the jump, or very rarely both. Two other specks may together seem to take the wanted step.
7. The logbook gives me a deadline exactly when the case, if real, can still be discovered, and no
   follow-up is allowed that couldn't lead there.
8. With the stars held still, no steady star or other asteroid, by itself, hides either end of my
   asteroid's jump.
9. No way of playing beats the possible score. Following the plan that the report shows, with all
   the junk discarded, earns exactly that.
10. The archive never gives away what an open case is or where it's going, and never shows a speck
    that hasn't arrived. A linked pair is answered at once, since the link has told me already.
11. Looking through the archive costs nothing, and changes nothing in my week.
12. I never get more than two hints in a week, or one in a search.
13. A hint costs no exposure and no point, and changes no deadline.
14. Every seed from 0 to 4294967295 gives a week at once, and no change to the game gives it another.
15. A wrong mark tells me truly what I marked. A pixel is crossed out exactly when it's the one named.
16. `q` never ends an unfinished week until I've said yes.
17. No key changes my week while the window is too small.
18. A hint points to the asteroid's side on plate A. Its shading runs past the middle column just far
    enough to hold the jump, and junk does the same.

## Other rules
- Every week has the same weather in a different order: three nights with 3 exposures, two with 2,
  one with 1 and one that's overcast. Monday has 2 and Sunday has 3. Unused exposures are lost.
- Five specks arrive each night, except on the overcast night and on Sunday. At least two are
  asteroids. A near-Earth asteroid never arrives on the night before the overcast one.
- One exposure gives a pair of plates. Following up a queued speck also logs it.
- Only an asteroid can be discovered. Variable stars are decoys that are already in the catalog.
- A trail gains one follow-up sighting a night at most. The second sighting may be on the night of
  the first, but the third is on a later night.
- On its first night, an asteroid starts under the cursor. That's the reward for acting at once.
- Marking empty sky is free. Marking a wrong speck ends the search and says what it was, but the
  case stays open, and may be followed up again that night.
- A mark takes the case's own speck first, on either plate. Otherwise it names what's under the
  cursor on the plate that's showing, paused or blinking, and goes by the other only if that cell is
  empty. In a shared cell, it names an asteroid before a faulty pixel, and that before a star.
- The telescope's move between two plates never slides anything into the cell that an asteroid
  leaves. So a queued asteroid's cell goes dark on plate B, whichever is held still.
- Other asteroids cross the follow-up fields. They take a different step, and can't be discovered.
  None moves into the cell of sky that the wanted one leaves, or out of the one that it reaches.
- In a follow-up, the asteroid may lie on top of a star, a faulty pixel or another asteroid. Their
  light adds up, and marking that cell counts as marking the asteroid. A known faulty pixel shows as
  × only when it's alone in its cell.
- In a follow-up, an asteroid may land where a faulty pixel was. With the camera held still, a star
  may slide into a variable star's cell.
- The logbook gives a speck's family by its apparent step, so logged junk has one too.
- A logged case can still be discarded, and junk still earns its point.
- On Sunday, a follow-up is refused for a case that has only one sighting.
- A follow-up that can't lead to a discovery is refused because clouds would prevent the third
  sighting. Where another refusal applies too, that one is given.
- "Gone cold:" names every trail that has just gone cold. Only if that wouldn't fit, the night's
  message drops "The dome stays shut", and then its counts of exposures and new specks.
- "Mon 01:00" means the small hours of Monday night.
- Nothing is saved. Quitting prints the score and the seed, and the possible score too once the week
  is over. "Play another week" uses the next seed.
- In a follow-up, the shading and its corners belong to the sky: with the camera held still, they
  shift with the stars on plate B. Any part that shifts off the field isn't drawn. The cursor stays
  put on the screen, and so does the box around a speck outside a follow-up.
- The archive opens on the selected case's latest pair, or else on the first row. A wrong mark and
  giving up are both "missed". An answer earns no point and crosses out no pixel.
- In the archive, a queue's pair has the desk's box, and a follow-up has that night's shading and no
  cursor. Faulty pixels that I know by now show as ×. A case that's "too late" is still open.
- The archive opens blinking or paused, as the desk was. Leaving it puts the desk back just as it
  was, including its plate, what's held still, the blinking and the last message.
- `?` works in the archive, and does nothing on the report.
- `q` works in every dialog, including "End the night?". Saying no brings that dialog back.
- Junk that I left doesn't stop the report from showing my own plan.
- The supervisor says "Nobody could have done better" only for the possible score, junk included.
- The desk's key line has no room for the space bar. The help, a search and the archive list it.
- If the asteroid is in the middle column on plate A, a hint points to its side on plate B.
- Junk gets the hint that an asteroid with its step might get. The side has nothing to do with where
  the junk is, and is the same in each of that case's searches, as a real one's is, and after `s`.
- Where several reasons to refuse a hint apply, the first of these is given: it's the case's first
  night, this search has had one, none are left.
- A later message replaces the supervisor's, but the shading stays until the search ends.
