# Blink and Find It

An observatory game for the terminal. You're a student with one week at the campus telescope and a
queue of suspicious specks. Flip between star fields to spot the asteroids, then spend scarce
telescope time to find them again before their trails go cold.

    stet build
    tmp/main             # a fresh week
    tmp/main --seed 1    # the same sky, camera and weather each time

It needs a UTF-8 terminal of at least 80 by 24, and looks best with 256 colors.

## How to play
Each case blinks between two plates that were taken an hour apart. A **variable star** changes in
place. A **faulty pixel** jumps, but stays put when you hold the camera still. An **asteroid** jumps
whichever you hold still.

| Key | What it does |
|-|-|
| Space, `b` | Flips the plates by hand. Starts or stops the blinking. |
| `a` | Holds the stars still, or the camera. |
| Up, Down | Chooses a case. |
| `d` | Discards it. Junk earns a point, and a faulty pixel shows as × from then on. |
| `l` | Logs it for later. What's left in the queue is lost at dawn. |
| `f` | Spends a follow-up exposure on it. |
| Arrows, Enter, `x` | In a follow-up: move the cursor (faster with Shift), mark the speck, or give up. |
| `n` | Ends the night. |
| `?`, `q` | Shows the help. Quits. |

Three linked sightings earn a discovery. The queue gives you the first. For each of the others, on
two different nights, you spend an exposure and pick your asteroid out of the shaded search area, in
one try. That area grows each night that you wait, and the trail goes cold when it outgrows the
field. The week has 14 exposures and at least ten asteroids, so you'll have to choose.

| Asteroid | Columns it moves in an hour | Points | Nights that it can wait |
|-|-|-|-|
| Trojan | 1 | 15 | 3 |
| Main belt | 2 | 10 | 2 |
| Near-Earth | 3 or 4 | 25 | 1 |

## What's proved
- Nothing that you do in a week changes its sky, camera or weather. What's on a plate is exactly the
  stars, asteroids and faulty pixels that are there. A star keeps its place on the sky, a faulty
  pixel keeps its place on the camera, and an asteroid moves.
- A case is a discovery exactly when it has three sightings. Those are of one asteroid that's in the
  sky, at three different times, and the last two each come from a follow-up exposure.
- No night has more follow-up exposures than it allows, and a refused one changes nothing.
- The search area is wider and taller for each night that you wait. A real asteroid is inside it on
  both plates, and a follow-up's field takes in all of it.
- A mark links a sighting exactly when the case's own asteroid is at that cell, on either plate.

These hold as long as the arithmetic doesn't overflow, which is checked at run time.

## What's only tested
Drawing the plates and the rest of the screen, the keys, scoring, when a case expires or an action
is refused, and making up a week from a seed. The tests check that each queued speck is clearly
visible and behaves as only its kind does, and that each queued asteroid can be discovered. They
also play whole weeks, at random and well, and run the built program on a terminal.
