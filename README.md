# Blink and Find It

This is an observatory game for the terminal. You're a student with one week at the campus telescope
and a queue of suspicious specks. You flip between star fields to spot the asteroids, and then spend
scarce telescope time to find them again before their trails go cold. The week has 14 exposures, a
discovery takes two, and there are at least ten asteroids, so you'll have to choose.

## Your first discovery
You need a UTF-8 terminal of at least 80 by 24, ideally with 256 colors. Build the game, and start
it:

    stet build
    tmp/main --seed 1

1. Press **Enter** to close the help. The highlighted speck, S01, jumps as the plates blink.
2. Press **`a`** to hold the camera still. The speck keeps jumping, so it's an asteroid.
3. Press **`f`** to follow it up. It's under the cursor already, so press **Enter** to mark it. The
   game says "Linked! S01 is real."
4. Press **`n`** and then **`y`** to end Monday night. Tuesday is overcast, so press **`n`** again.
5. Press **Down** five times to choose S01, which is below Wednesday's new specks, and press **`f`**.
6. The asteroid has strayed. Press **Right** 16 times and **Down** 4 times, and then **Enter**.

You've discovered the asteroid Deadline, which is worth 10 points. Press Enter to play on.

A seed always gives the same sky, camera and weather. Leave out `--seed` to get a fresh week.

## How to play
| Key | What it does |
|-|-|
| Space, `b` | Flips the plates by hand. Starts or stops the blinking. |
| `a` | Holds the stars still, or the camera. |
| Up, Down | Chooses a case. |
| `d` | Discards it. Junk earns a point, and a faulty pixel shows as × from then on. |
| `l` | Logs it for later. |
| `f` | Spends a follow-up exposure on it, which gives you a new pair of plates to search. |
| Arrows, Enter, `x` | In a search: move the cursor (faster with Shift), mark a speck, or give up. |
| `h` | In a search: asks for a hint. |
| `n` | Ends the night. You lose any unused exposures, and what's left in the queue. |
| `p` | At the desk or on the report: opens the archive. Esc or `p` goes back. |
| `s`, `r` | On the report: starts the same week afresh, or another one. |
| `?` | Shows the help, except on the report. |
| `q` | Quits. Nothing is saved, so it asks first unless the week is over. |

**Sort the specks.** Each case blinks between two plates that were taken an hour apart. A variable
star changes in place. A faulty pixel jumps, but stays put when you hold the camera still. Both are
junk. An asteroid jumps whichever you hold still. From faint to bright, a speck is one of
`· + * # @`. Specks that share a cell add their light, and more than `@` shows as `●`.

**Find an asteroid twice more.** Three linked sightings earn a discovery, and the queue gives you
the first. For each of the others, on two different nights, you spend an exposure and mark your
asteroid in the shaded search area. Marking empty sky is free. Marking a wrong speck ends the
search, though you may spend another exposure that night. A crowded field can deceive you, as real
plates do. A variable star or a faulty pixel may hide an end of the jump, or very rarely both, and
two other specks may together seem to take the wanted step.

**Don't wait too long.** On the night that it arrives, an asteroid starts under the cursor. The
search area then grows each night that you wait, and the trail goes cold when it outgrows the field.

| Asteroid | Columns it moves in an hour | Points | Nights that it can wait |
|-|-|-|-|
| Trojan | 1 | 15 | 3 |
| Main belt | 2 | 10 | 2 |
| Near-Earth | 3 or 4 | 25 | 1 |

The logbook gives each case a deadline, which is the last night on which a follow-up could still
lead to its discovery, going by the forecast and tonight's exposures. If there's no such night, it
says "too late", and the case's details say that it can't be discovered.

**Ask for a hint** if you're stuck. It shrinks the shading to the asteroid's side until the search
ends. Junk gets hints too, so one doesn't tell you whether a case is real. You get two a week for
free, one in a search at most, and none on a case's first night.

**Look back in the archive,** which has every pair of plates taken so far, by case and then by time.
Each is marked "queue", "linked" or "missed", and you choose and blink them as you do at the desk.
If a pair was linked, or once its case is closed, the archive says what the case was, and the
highlight follows that object.

**Compare yourself with the report** at the end of the week. It gives the possible score, which is
the most that anyone could earn by knowing it all in advance and discarding all the junk. It also
shows a plan that earns it, in which "best: Mon, Wed" gives the nights of an asteroid's two
follow-ups. If your discoveries earn as much, the plan is yours.

If the window gets too small, your week waits until it's large enough again, and `q` shows as much
of its question as fits. Alt with a letter, Enter or Space does nothing. Esc followed within 50 ms
by one of those counts as Alt too, since a terminal can't tell the difference.

## What's proved, and what's only tested
Unless it says "only tested", each rule below is proved for every week and every way of playing it.
The proofs assume that no arithmetic overflows, which is checked as the game runs.

- **The sky.** Nothing that you do changes the sky, the camera or the weather. A star keeps its
  place, a faulty pixel stays with the camera, and your asteroid does neither. That a seed gives a
  week at all, with the right weather and with specks that are easy to see, is only tested.
- **Discoveries.** Each takes three sightings of one real asteroid. Your score is the table's points
  for those, plus one for each piece of junk that you discard.
- **Telescope time.** You never overspend a night, and a refused follow-up costs nothing. Deadlines
  and refusals follow the table's waits and the forecast exactly. That a follow-up which is allowed
  can then be played on to a discovery is only tested.
- **Searches.** The area grows each night, and holds your asteroid on both plates. A mark links
  exactly when it's on that asteroid, and a wrong mark picks something that's really in that cell.
  The area's size, and that the asteroid stays in view with the camera held still, are only tested.
- **Hints.** You can have one exactly when the rules above say so. It costs nothing, and never
  leaves your asteroid unshaded. That the one you're given names the right side and shrinks the
  shading, and that junk's hints look like real ones, is only tested.
- **The archive.** It shows only pairs that were taken, and answers them truly, exactly when that's
  due. Looking changes nothing in your week. That it lists every pair in order, and can't be opened
  at "End the night?", is only tested.
- **The report.** Nobody can beat the possible score, and the plan adds up to it within the waits
  and exposures. Playing that plan through, and getting your own in a tie, are only tested.
- **Quitting.** The game quits an unfinished week only on `y`, though Ctrl-C or a signal ends it at
  once. The screen for a window that's too small changes nothing in your week.

The proofs stop short of the keyboard and the screen. That each key does its job, and that the right
cells and words reach your terminal, is only tested. Most proofs also rely on the game's own
formulas for where things are and whether a case is open, so the tests compare those with a separate
plain picture of the field and a plain model of the rules.
