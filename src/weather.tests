fn weather_for(seed: Int) -> Weather {
  var rng = random.new(seed)
  generate(edit rng)
}

test "the clock counts days from 1, and it's dark from 20:00 to 06:00" {
  expect clock(setting_out) == "Day 1 08:00" and clock(last_train - 55) == "Day 3 17:05"
  expect not is_dark(20 * 60 - 1) and is_dark(20 * 60)
  expect is_dark(30 * 60 - 1) and not is_dark(30 * 60)
}

test "the walk starts fine, and the forecast is never more than an hour out" (seed: u32) {
  weather = weather_for(seed)
  expect weather.at(setting_out) == :clear
  for time in setting_out..=last_train by hour {
    expect weather.forecast(time, 1) == weather.at(time + hour)
    for ahead in 0..=forecast_hours {
      then = time + ahead * hour
      expect [-hour, 0, hour].any(slip => weather.at(then + slip) == weather.forecast(time, ahead))
    }
  }
}

test "the forecast is sometimes wrong" {
  weather = weather_for(1)
  times = List.filled_by(50, index => setting_out + index * hour)
  expect times.any(time => weather.forecast(time, 3) != weather.at(time + 3 * hour))
}

test "rain from 12:00 to 16:00 keeps the rivers up until 18:00, and no other sky raises them" {
  var weather = constant(each(Sky.clear, Sky.cloud, Sky.mist, Sky.drizzle))
  for at in 12..16 { weather.actual[at] = :rain }
  for time in setting_out..=last_train {
    expect weather.has_spate_at(time) == (12 * 60 <= time < 18 * 60)
  }
}

test "the rivers are up until two hours have passed with no hard rain" (seed: u32) {
  weather = weather_for(seed)
  var falls_at = 0
  for time in setting_out..=last_train {
    if weather.at(time) == :rain { falls_at = time + 1 + 120 }
    expect weather.has_spate_at(time) == (time < falls_at)
  }
}
