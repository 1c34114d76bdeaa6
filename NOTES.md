# Notes

## Open questions
- **Does a variable star count as a "real object"?** The brief is about moving objects, so only an
  asteroid can be discovered here. Variable stars are decoys that are already in the catalog.
- **May all three sightings come from one night?** The brief doesn't say. If they could, nobody
  would put one off and no search area would grow. So a trail can gain one follow-up sighting a
  night: the second sighting may be on the night of the first, but the third is on a later night.

## Rules that must always hold
1. Every field shows the same sky through the same camera. Stars keep their places, faulty pixels
   keep theirs on the camera, and nothing that I do changes either.
2. I get a discovery for three sightings of the same real asteroid, and for nothing less.
3. I never take more follow-up exposures than the night allows, and a refused one costs nothing.
4. The search area grows for every night that I put a trail off.
5. The search is fair: a real asteroid is inside its search area, all of that area is on the screen,
   and marking the asteroid links it.
6. I can tell what a speck is by looking: an asteroid moves against both the stars and the camera, a
   faulty pixel stays with the camera, and a variable star changes in place.
