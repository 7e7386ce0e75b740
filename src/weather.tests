fn weather_for(seed: Int) -> Weather {
  var rng = random.new(seed)
  generate(edit rng)
}

test "the clock counts days from 1, and it's dark from 20:00 to 06:00" {
  expect clock(setting_out) == "Day 1 08:00" and clock(last_train - 55) == "Day 3 17:05"
  expect not is_dark(20 * 60 - 1) and is_dark(20 * 60)
  expect is_dark(30 * 60 - 1) and not is_dark(30 * 60)
}

test "the walk starts fine, and the forecast is never more than an hour out" (seed: u32) {
  weather = weather_for(seed)
  expect weather.at(setting_out) == :clear
  for time in setting_out..=last_train by hour {
    expect weather.forecast(time, 1) == weather.at(time + hour)
    for ahead in 0..=forecast_hours {
      then = time + ahead * hour
      expect [-hour, 0, hour].any(slip => weather.at(then + slip) == weather.forecast(time, ahead))
    }
  }
}

test "the forecast is sometimes wrong" {
  weather = weather_for(1)
  times = List.filled_by(50, index => setting_out + index * hour)
  expect times.any(time => weather.forecast(time, 3) != weather.at(time + 3 * hour))
}
