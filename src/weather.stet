// The weather decides how much telescope time each night has.
import random { Rng }
import ./calendar { night_count }

// `allowance` is the number of follow-up exposures that the night allows.
pub table Weather | allowance: Int {
  clear           | 3
  hazy            | 2
  patchy          | 1
  overcast        | 0
}

pub type Forecast = [Weather; night_count]

// Every week has the same nights in a different order, so that scores can be compared. It starts
// hazy and ends clear, which leaves room to finish what was started.
pub fn draw_forecast(edit rng: Rng) -> Forecast {
  var middle: [Weather; 5] = [:clear, :clear, :hazy, :patchy, :overcast]
  rng.shuffle(edit middle)
  [:hazy, middle[0], middle[1], middle[2], middle[3], middle[4], :clear]
}

test "every week has 14 exposures and one overcast night" (seed: u64) {
  var rng = random.new(seed)
  forecast = draw_forecast(edit rng)
  expect forecast.sum(weather => weather.allowance) == 14
  expect forecast.count(weather => weather == :overcast) == 1
  expect forecast.map(weather => weather.allowance).sorted() == [0, 1, 2, 2, 3, 3, 3]
  expect forecast[0].allowance == 2 and forecast[6].allowance == 3
}
