import fnv
import ./asteroid { family_for }
import ./camera { Alignment }

test "a seed always gives the same week, and another seed a different one" {
  expect Survey.new(7) == Survey.new(7) and Survey.new(7) != Survey.new(8)
}

// Players pass seeds to each other, so no change to the game may give one a different week.
test "seeds keep their weeks" {
  seeds = List.filled_by(1000, i => u64(i * 4_294_967)) + [975162008, 975162010, 4294967295]
  expect fnv.hash_64(seeds.map(seed => "{Survey.new(seed)}").join("")) == 4590634853852880460
}

test "seeds whose strips have few variable stars, or none, keep their weeks too" {
  (seed, fingerprint): (u64, u64) = each(
    (3192361, 9948137829714993381),     // The first in S10's strip is in column 4737.
    (4000176116, 7672957175060296301),  // S08's strip has none, but S08 is an asteroid.
  )
  expect fnv.hash_64("{Survey.new(seed)}") == fingerprint
}

// This seed's week, and also its week from strips so narrow that most have no variable star.
fn each_survey(seed: u64) -> Survey { Survey.new(seed, each(usual_strip_width, 20)) }

test "each night has five specks of all three kinds, unless it's overcast or Sunday" (seed: u64) {
  survey = each_survey(seed)
  for night in 0..night_count {
    specks = survey.specks.filter(speck => speck.pair.night == night)
    if night == 6 or survey.forecast[night] == :overcast {
      expect specks.is_empty()
      continue
    }

    expect specks.size == 5
    expect specks.count(speck => speck.source is :asteroid(_)) >= 2
    expect specks.any(speck => speck.source is :defect(_))
    expect specks.any(speck => speck.source is :star(_))
  }
}

test "nothing is in the queue twice" (seed: u64) {
  specks = each_survey(seed).specks
  for speck in specks {
    expect specks.count(other => other.source == speck.source) == 1
  }
}

test "every speck is alone in its cell and on the screen, in both plates" (seed: u64) {
  survey = each_survey(seed)
  for speck in survey.specks {
    for side in Side.all {
      plate = speck.pair.plate(side)
      place = speck.source.place_on(plate)
      expect survey.camera.sources_at(survey.sky, plate, place) == [speck.source]
      for alignment in Alignment.all {
        expect field.has(place.minus(speck.pair.place_shown(side, alignment, origin)))
      }
    }
  }
}

test "every speck behaves as its own kind does, and as no other" (seed: u64) {
  for speck in each_survey(seed).specks {
    (source, pair) = (speck.source, speck.pair)
    motion = source.motion_in(pair)
    changes = source.light(pair.plate(:first).time) != source.light(pair.plate(:second).time)
    expect changes == (source is :star(_)) and (motion == origin) == (source is :star(_))
    expect (motion == pair.nudge) == (source is :defect(_))
  }
}

// Seed 4 used to have one there, which hid the asteroid in half of that week's follow-ups.
test "the camera's middle pixel is never faulty" {
  defects = Survey.new(u64(each(0..100))).camera.defects
  expect defects.size == defect_count and defects.all(defect => defect.pixel != origin)
}

// If they didn't stray, the middle of the area would always do, and waiting would cost nothing.
test "asteroids of each family stray as far as the edges of their search areas" {
  family = each(Family.all)
  specks = List.filled_by(40, i => u64(i)).flat_map(seed => Survey.new(seed).specks)
  veers = specks.filter_map(speck => match speck.source {
    :asteroid(rock) if family_for(rock.motion) == family => rock.veer
    else => none
  })

  for sign in [-1, 1] {
    expect veers.any(veer => veer.x == sign * family.spread.x)
    expect veers.any(veer => veer.y == sign * family.spread.y)
  }
}
