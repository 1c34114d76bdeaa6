# Blink and Find It

An observatory game for the terminal. You're a student with one week at the campus telescope and a
queue of suspicious specks. Flip between star fields to spot the asteroids, then spend scarce
telescope time to find them again before their trails go cold.

    stet build
    tmp/main             # a fresh week
    tmp/main --seed 1    # the same sky, camera and weather each time

It needs a UTF-8 terminal of at least 80 by 24, and looks best with 256 colors.

## How to play
Each case blinks between two plates that were taken an hour apart. A **variable star** changes in
place. A **faulty pixel** jumps, but stays put when you hold the camera still. An **asteroid** jumps
whichever you hold still. From faint to bright, a speck is one of `· + * # @`. Specks that share a
cell add their light, and more than `@` shows as `●`.

| Key | What it does |
|-|-|
| Space, `b` | Flips the plates by hand. Starts or stops the blinking. |
| `a` | Holds the stars still, or the camera. |
| Up, Down | Chooses a case. |
| `d` | Discards it. Junk earns a point, and a faulty pixel shows as × from then on. |
| `l` | Logs it for later. What's left in the queue is lost at dawn. |
| `f` | Spends a follow-up exposure on it. |
| Arrows, Enter, `x` | In a follow-up: move the cursor (faster with Shift), mark the speck, or give up. |
| `h` | In a follow-up: asks for a hint. |
| `n` | Ends the night. |
| `p` | At the desk or on the report: opens the archive. Esc or `p` goes back. |
| `s`, `r` | On the report: starts the same week afresh, or the next one. |
| `?`, `q` | Shows the help, except on the report. Quits. |

On every screen, `q` warns that the week isn't saved: `y` quits, and `n` or Esc goes back. Once the
week is over, it quits at once. A window that's too small shows as much of that question as fits,
and your week waits until it's large enough again.

Alt with a letter does nothing. A terminal can't tell that from Esc followed at once by the letter
(within 50 ms), so that counts as Alt too. The same goes for other keys, such as Enter and Space.

Three linked sightings earn a discovery. The queue gives you the first. For each of the others, on
two different nights, you spend an exposure and pick your asteroid out of the shaded search area, in
one try. That area grows each night that you wait, and the trail goes cold when it outgrows the
field. The week has 14 exposures and at least ten asteroids, so you'll have to choose.

A wrong mark tells you what's under the cursor on the plate that's showing, or on the other if that
cell is empty. A crowded follow-up can deceive you, as real plates do. A variable star or a faulty
pixel may hide an end of the jump, or very rarely both, and two other specks may together seem to
take the wanted step.

The logbook gives each case a deadline: the last night on which a follow-up could still lead to its
discovery, going by the forecast and tonight's exposures. If there's none, it says "too late", its
details say that it can't be discovered, and a follow-up is refused at no cost.

| Asteroid | Columns it moves in an hour | Points | Nights that it can wait |
|-|-|-|-|
| Trojan | 1 | 15 | 3 |
| Main belt | 2 | 10 | 2 |
| Near-Earth | 3 or 4 | 25 | 1 |

**A hint** shrinks the shading to the asteroid's side on plate A, from that edge to the middle
column, until the search ends. If the asteroid jumps across that column, the shading runs on just
far enough to hold it on both plates. Junk does the same, so a hint doesn't tell you whether a case
is real. You get two a week, one in a search at most, and none on a case's first night. They cost
nothing.

## Going back over the week
**The archive** has every pair of plates taken so far, by case and then by time, each marked
"queue", "linked" or "missed". Up and Down choose a pair, and Space, `b` and `a` work as at the
desk. A pair is answered if it was linked, or once its case is closed. It then says what the case
was, and the highlight follows that object. Until then, a missed pair has no highlight.

**The report** gives the possible score: the most that anyone could earn in this week, knowing it
all in advance and discarding all the junk. It also shows a plan that earns it, in which
"best: Mon, Wed" gives the nights of an asteroid's two follow-ups. If your discoveries earn as much,
the plan is yours.

## What's proved
- **One sky and one camera.** Nothing that you do in a week changes its sky, camera or weather. A
  star keeps its place on the sky, a faulty pixel keeps its place on the camera, and an asteroid
  moves. The character that's chosen for a cell shows something exactly when one of those is there.
  A × is only ever a faulty pixel that you know, and never hides a star or an asteroid.
- **Discoveries.** A case is a discovery exactly when it has three sightings. Those are of one
  asteroid that's in the sky, at three different times, and the last two come from follow-up
  exposures on different nights. No sighting is ever lost.
- **Exposures.** No night has more follow-up exposures than it allows, and none is refunded. A
  refused one changes nothing.
- **Deadlines.** An open case's deadline is the last night on which a follow-up could lead to its
  discovery, and it has none only if there's no such night. That night must have an exposure, be
  within the table's wait, and give either the third sighting or a second with time for the third.
  Unless a search is under way, an open case can be followed up exactly when tonight is such a
  night. Junk is treated as an asteroid with its step would be.
- **The search.** The search area is wider and taller for each night that you wait. A follow-up is
  centered on it, it's no larger than the field, and the cursor can go to any cell. A real asteroid
  is inside the area to shade on both plates, whichever you hold still, even after a hint.
- **Hints.** A week has two at most, and none is handed back. One is refused exactly when it's the
  case's first night, this search has had one or the week has had two. A refused hint isn't used up.
  A hint changes no exposure, point or deadline, and leaves the cursor, the plate, what's held still
  and the blinking alone. Each search starts with its full area.
- **Working out a hint.** It keeps all of the side that it names. On plate A, a real asteroid is on
  that side or in the middle column. Its hint passes the middle only as far as its jump does.
- **What can't hide a jump.** A star with an asteroid in its cell never looks as it would alone on
  that plate. In a follow-up, no other asteroid moves into the cell of sky that the wanted one
  leaves, or out of the one that it reaches. But a variable star or a faulty pixel can still make an
  end of the jump look the same on both plates. Very rarely, that happens to both ends.
- **Marking.** A mark links a sighting exactly when the case's own asteroid is under the cursor, on
  either plate, whichever you hold still. Sky that's empty on both plates changes nothing in your
  week. A wrong mark picks the case's own speck if it's there on either plate. Otherwise it goes by
  the plate that's showing, or the other if that cell is empty, and picks an asteroid before a
  faulty pixel, and that before a star. It crosses out a pixel exactly when it picks that one.
- **Quitting.** The game's screens never quit an unfinished week except on `y`. Ctrl-C and signals
  still end it at once. The screen for a window that's too small changes nothing in your week.
- **Telling specks apart.** The telescope always moves between two plates. A queued asteroid never
  stays with the camera, and nor does any asteroid on a follow-up's plate A. The telescope's move
  never slides a star or a faulty pixel into the cell that one of those leaves. The other asteroids
  that are made to cross a case's path never take its step.
- **The score** is the table's points for each discovery, and one for each discarded piece of junk.
- **The possible score** doesn't depend on how you played, and no way of playing beats it. The
  report's plan keeps within the table's waits and each night's exposures, and its points and the
  junk add up to exactly that score.
- **The archive.** Every pair in it was taken for a case that has arrived, and is rightly marked
  "queue", "linked" or "missed". It has an answer exactly when it was linked or its case is closed,
  and that's the true one. The cell to highlight is then the object's, on either plate, whichever
  you hold still. Until then, nothing follows the speck, and a missed pair picks out no cell.
  Opening the archive and pressing keys in it change nothing in your week or at your desk.

These hold as long as the arithmetic doesn't overflow, which is checked at run time.

## Where the proofs stop, and what's only tested
- **The keys.** The rules are proved of the actions, such as taking a hint or spending an exposure.
  That a key such as `h` or `f` does its action, and nothing else to your week, is only tested.
- **`q` and Alt.** That `q` asks its question, that no goes back and that Alt with a letter does
  nothing are tested screen by screen, in large and small windows.
- **The messages.** That a mark goes by the very plate that's on the screen, and the words for what
  it picked, are tested against a plain picture. "Gone cold:" is read back for 1 to 25 trails.
- **Seeds.** It isn't proved that every seed gives a week, since specks are placed by random tries.
  Widening a strip of sky is proved to give one with a variable star, and to leave alone one that
  had any. Tests make weeks from strips that mostly need it, and pin a thousand seeds' weeks.
- **The screen.** The proofs end at a cell's character and the area to shade. Putting those on the
  screen and how bright a speck looks are tested: every cell of a field is compared with a plain
  picture, on both plates and in both alignments. The panels and the report have examples.
  A larger terminal is checked to show the same screens, with blank margins.
- **The shading.** That it covers just the search area, and shifts with the stars, is tested. With
  the camera held still, part of it can be off the field on plate B. That the asteroid itself is
  still on the screen there is only tested.
- **Hints for junk.** That junk gets the same hints as an asteroid with its step, about as often,
  and keeps its side from search to search, is tested.
- **Giving hints.** That you're given the very hint that was worked out, so that the supervisor
  names the right side and the shading shrinks, is only tested. The messages, "Hints left", the full
  area in the archive and the details, and starting with two again after `s` or `r` have examples.
- **Places.** Most claims use the game's own formulas for where an asteroid is and where a plate
  points. The tests' plain picture works them out again by itself.
- **A case's status.** The claims take it as given that a case is open, discarded or cold, and that
  a faulty pixel is known. Those are tested, as is the size of each search area. Whole weeks are
  played beside a plain model of the rules, and each follow-up that's allowed in generated weather
  is played on to a discovery.
- **Following the plan.** That the game lets you play the plan through, for exactly the possible
  score, is tested on generated weeks, as the report shows it. So is that small weeks in any weather
  score the same by trying every follow-up that the game allows. Showing your own plan in a tie, and
  the supervisor's remarks, have examples.
- **The archive's list.** That no pair is left out, their order, their shading and the words of an
  answer are tested, against a diary that's kept during random weeks. The proof about its keys takes
  it as given that "End the night?" isn't being asked, which only the desk does.
- **Making up a week.** Tests check the weather, and that each queued speck is clearly visible and
  behaves as only its kind does, including that a variable star changes. They check that each queued
  asteroid can be discovered, that asteroids stray and passers-by turn up, that no other asteroid
  in a follow-up takes the wanted step, and that no passer-by on the queue's plates stays with the
  camera or seems to.
- **The terminal.** Tests start and stop the game on a fake one, and run the built program on a real
  one.
