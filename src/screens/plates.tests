// What the field shows as its plates blink, and how each kind of speck looks in it.
import extra/tui { Color }
import ../asteroid { Asteroid }
import ../camera { Defect, Source, field }
import ../fixtures { seen, week_of }
import ../geometry { Area, Point, Rect, origin }
import ../sky { Sky }
import ../view { blink_period }
import ./expected_field { ExpectedField, check_field }
import ./player { Player, keys_to }
import ./reading { cells_between, cells_where, shaded_cells, shown_at }

test "the plates blink by themselves, until one is flipped by hand" {
  var player = Player.new(1)
  expect player.screen().contains("Mon 21:00")
  expect player.wait(blink_period).contains("Mon 22:00")
  expect player.press(" ").contains("Mon 21:00")
  expect player.wait(blink_period).contains("Mon 21:00")
  _ = player.press("b")
  expect player.wait(blink_period).contains("Mon 22:00")
}

test "on the screen, a faulty pixel jumps until the camera is held still" (seed: u32) {
  var player = Player.new(seed)
  player.select(player.first_case(source => source is :defect(_)))
  speck = shown_at(player.screen(), player.focus())
  expect speck != ' ' and shown_at(player.press(" "), player.focus()) == ' '
  expect shown_at(player.press("a"), player.focus()) == speck
}

test "on the screen, a variable star changes in place" (seed: u32) {
  var player = Player.new(seed)
  player.select(player.first_case(source => source is :star(_)))
  first = shown_at(player.screen(), player.focus())
  second = shown_at(player.press(" "), player.focus())
  expect first != ' ' and second != ' ' and first != second
}

test "on the screen, an asteroid takes its step" (seed: u32) {
  var player = Player.new(seed)
  player.select(player.first_case(source => source is :asteroid(_)))
  motion = player.app.week.trails[player.app.selected].motion()
  speck = shown_at(player.screen(), player.focus())
  second = player.press(" ")
  expect speck != ' ' and shown_at(second, player.focus()) == ' '
  expect shown_at(second, player.focus().plus(motion)) == speck
}

test "a queued asteroid leaves the highlight when the camera is held still" {
  // There's a star as bright as S02, three columns to its left.
  var player = Player.new(8)
  expect player.app.week.trails[1].subject() is :asteroid(_)
  player.select("S02")
  expect shown_at(player.press("a"), player.focus()) == '·'
  expect shown_at(player.press(" "), player.focus()) == ' '
}

test "an asteroid leaves its cell in a follow-up, with a look-alike one nudge away" {
  // A faint star and a faint faulty pixel lie where Monday's usual nudge would bring them into it.
  (motion, nudge) = (Point { x: 2, y: 0 }, Point { x: 1, y: -1 })
  sky = Sky { seed: 1 }
  place = field.points().first_where(spot => {
    sky.star_at(spot) is none and sky.star_at(spot.plus(nudge))?.shine == :steady(1)
  })

  start = (place else panic("there's no faint star")).minus(motion.times(2))
  rock = Asteroid { start, motion, veer: origin, light: 1 }
  var player = Player.with_asteroid(rock, defects: [Defect { pixel: nudge.times(-1), light: 1 }])
  expect shown_at(player.press(each("f", "fa")), origin) == '·'
  expect shown_at(player.press(" "), origin) == ' '
}

test "an asteroid that jumps onto the brightest kind of star still shows" {
  var player = Player.new(1840)
  star = Point { x: 2, y: 0 }
  first = player.search_for("S02")
  second = player.press(" ")
  expect shown_at(first, star) == '@' and shown_at(second, star) == '●'
  expect shown_at(first, origin) == '●' and shown_at(second, origin) == '+'
}

test "both ends of a jump blink, whatever steady star is behind either" {
  motion = Point { x: 2, y: 0 }
  star_light = each(1..=5)
  patch = Area { center: origin, reach: Point { x: 50, y: 50 } }.points()
  star = patch.first_where(place => Sky { seed: 1 }.star_at(place)?.shine == :steady(star_light))

  // The follow-up's plates are taken in hours 2 and 3.
  start = (star else panic("no star is that bright")).minus(motion.times(each(2, 3)))
  var player = Player.with_asteroid(Asteroid { start, motion, veer: origin, light: each(1..=5) })
  first = player.press("f")
  second = player.press(" ")
  for end in [origin, motion] { expect shown_at(first, end) != shown_at(second, end) }
}

test "a passer-by doesn't make the wanted asteroid look like a star" {
  var player = Player.in_search(57, "S02", "Tue")
  start = Point { x: 9, y: -2 }
  first = player.screen()
  expect shown_at(first, start) == '+'
  expect shown_at(player.press(" "), start) == ' '
  expect player.press(keys_to(Point { x: 7, y: -1 }) + "\r").contains("Linked! S02 is real.")
}

test "a discarded faulty pixel scores, and is crossed out in other fields" {
  var player = Player.new(1)
  player.select(player.first_case(source => source is :defect(_)))
  pixel = player.focus()
  screen = player.press("d")
  expect screen.contains("was a faulty pixel") and screen.contains("Score 1")
  expect shown_at(screen, pixel) == '×'
}

test "an asteroid shows, and can be marked, on top of a faulty pixel that's crossed out" {
  // This sky has no star behind that pixel, on any of the plates below.
  defect = Defect { pixel: Point { x: 3, y: -2 }, light: 1 }
  rock = Asteroid { start: origin, motion: Point { x: 2, y: 0 }, veer: defect.pixel, light: 2 }
  specks = [Source.defect(defect), :asteroid(rock)].map(source => seen(source))
  var player = Player.in_week(week_of(specks))
  expect shown_at(player.discard("S01"), defect.pixel) == '×'
  player.log("S02")
  player.sleep_until("Tue")
  expect shown_at(player.search_for("S02"), defect.pixel) == '*'
  expect shown_at(player.press("a "), defect.pixel) == '×'
  expect player.press(keys_to(defect.pixel) + "\r").contains("Linked!")
}

test "with the camera held still, the shading shifts with the stars, and the cursor doesn't" {
  var player = Player.new(2)
  _ = player.search_for("S03")
  _ = player.press("a")
  expect shaded_cells(player.frame()) == cells_between((-4, -2), (4, 2))
  expect cells_where(player.frame(), style => style.reverse) == [origin]

  asteroid = Point { x: 5, y: 1 }
  expect shown_at(player.press(" "), asteroid) != ' '
  expect shaded_cells(player.frame()) == cells_between((-2, -1), (6, 3))
  expect cells_where(player.frame(), style => style.reverse) == [origin]
  expect player.press(keys_to(asteroid) + "\r").contains("Linked! S03 is real.")
}

test "shading that shifts off the field isn't drawn" {
  var player = Player.in_search(1, "S01", "Wed")
  screen = player.press("a ")
  expect screen.contains("S01 follow-up")
  expect shaded_cells(player.frame()) == cells_between((-24, -7), (19, 5))
  expect not screen.contains("┌") and not screen.contains("└")
  for y in -8..=8 {
    expect shown_at(screen, Point { x: -25, y }) == if y == 0 { '>' } else { '│' }
    expect player.frame().runs()[y + 11][0].style.background == Color.numbered(16)
  }
}

test "a linked case shows its latest sighting, and its search area starts again from there" {
  var player = Player.in_search(1, "S01", "Wed")
  expect player.mark_subject().contains("tomorrow 27 × 9")
  check_field(edit player, ExpectedField.of_speck(player.app.week.trails[0].sightings[1]))
}

// How far the shading reaches after this many nights, for a speck that moves this many columns.
table plain_reach(columns_moved: Int, nights: Int) -> Point {
  0..=1 | _ => Point { x: 4 + 6 * nights, y: 2 + 2 * nights }
  2     | _ => Point { x: 4 + 9 * nights, y: 2 + 2 * nights }
  _     | _ => Point { x: 4 + 14 * nights, y: 2 + 4 * nights }
}

// Discards the queue's faulty pixels, apart from this case, and returns where they are.
fn Player.cross_out_others(edit self, case: Size) -> List<Point> {
  var crossed = List<Point>()
  for other in @app.week.open_cases() {
    if other != case and @app.week.trails[other].subject() is :defect(defect) {
      @app.week.discard(other)
      crossed.push(defect.pixel)
    }
  }

  crossed
}

test "every field matches a plain picture, however long its trail waits" (seed: u32, choice: u8) {
  set_time_limit(120s)
  var player = Player.new(seed), crossed = List<Point>()
  case = choice % player.app.week.trails.size
  speck = player.app.week.survey.specks[case]
  while player.app.week.night < speck.pair.night {
    crossed.extend(player.cross_out_others(case))
    player.app.week.end_night()
  }

  player.app.week.log(case)
  while player.app.week.is_open(case) {
    var trial = player.looking_at(case)
    check_field(edit trial, ExpectedField.of_speck(speck), crossed)
    nights = player.app.week.night - speck.pair.night
    reach = plain_reach(speck.source.motion_in(speck.pair).x.abs(), nights)
    is_too_late = player.app.week.last_chance(case) is none
    size = "tonight  {2 * reach.x + 1} × {2 * reach.y + 1}"
    expect trial.screen().contains(if is_too_late { "It can't be discovered." } else { size })

    _ = trial.press("f")
    if trial.app.week.search() is some(search) {
      expect reach.x <= 24 and reach.y <= 8
      shading = Rect { left: -reach.x, right: reach.x, top: -reach.y, bottom: reach.y }
      check_field(edit trial, ExpectedField.of_search(search.pair, shading), crossed)
    }

    crossed.extend(player.cross_out_others(case))
    player.app.week.end_night()
  }
}
