// When the storm comes, and what the barometer says about it. All of that is drawn before anyone
// moves, and there's no method that changes it.
import random

pub const earliest_storm = 25
pub const latest_storm = 60
pub const minutes_between_readings = 5

// The bias lasts the whole picnic, so that averaging the readings can't give the storm away.
const max_bias = 4
const max_jitter = 4
pub const max_error = max_bias + max_jitter

pub const reading_count = latest_storm / minutes_between_readings + 1

pub type Weather { pub readonly storm: Int, forecasts: List<Int> }
  claim earliest_storm <= @storm <= latest_storm
  claim @forecasts.size == reading_count
  claim every forecast in @forecasts { (forecast - @storm).abs() <= max_error }

pub fn Weather.new(seed: i128) -> Weather {
  var rng = random.new(seed)
  storm = rng.between(earliest_storm, latest_storm)
  bias = rng.between(-max_bias, max_bias)
  var forecasts = List<Int>()
  for _ in 0..reading_count {
    forecasts.push(storm + bias + rng.between(-max_jitter, max_jitter))
  }

  Weather.of(storm, forecasts)
}

// Weather that's been chosen, with a forecast for each reading.
pub fn Weather.of(storm: Int, forecasts: [Int]) -> Weather {
  require earliest_storm <= storm <= latest_storm, forecasts.size == reading_count
  require forecasts.all(forecast => (forecast - storm).abs() <= max_error)

  Weather { storm, forecasts }
}

// The minute at which the barometer's latest reading says that the rain will come.
pub fn Weather.forecast(self, now: Int) -> Int {
  require 0 <= now <= latest_storm
  claim (result - @storm).abs() <= max_error

  @forecasts[now / minutes_between_readings]
}

test "storms come at every allowed minute, and the barometer errs both ways" {
  var storms = Set<Int>(), errors = Set<Int>()
  for seed in 0..1000 {
    weather = Weather(seed)
    storms.add(weather.storm)
    errors.add(weather.forecast(20) - weather.storm)
  }

  expect storms.keys().sorted() == List.filled_by(36, i => 25 + i)
  expect errors.keys().sorted() == List.filled_by(17, i => i - 8)
}

test "looking again gives no fresh reading" (seed: Int) {
  weather = Weather(seed)
  for now in 10..15 { expect weather.forecast(now) == weather.forecast(10) }
}

test "part of the error lasts the whole picnic, so averaging the readings doesn't remove it" {
  var far_out = 0
  for seed in 0..1000 {
    weather = Weather(seed)
    errors = weather.forecasts.map(forecast => forecast - weather.storm)
    if errors.sum().abs() >= 3 * errors.size { far_out += 1 }
  }

  // With independent errors of the same size, only about 30 averages would be 3 minutes out.
  expect far_out >= 250
}
