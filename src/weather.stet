// The clock, the daylight and the weather, which changes on the hour.
import random { Rng }

// A time is a number of minutes since the midnight before the walk.
pub const hour = 60
pub const day = 24 * hour
pub const setting_out = 8 * hour
pub const last_train = 2 * day + 18 * hour

pub const dawn = 6 * hour
pub const dusk = 20 * hour

pub fn is_dark(time: Int) -> Bool { not dawn <= time % day < dusk }

pub fn clock(time: Int) -> Text {
  "Day {time / day + 1} {(time % day / hour).zero_pad(2)}:{(time % hour).zero_pad(2)}"
}

// `wetting` is the water that cloth takes up each minute in the open, and is negative if it dries.
// `sight` is in squares.
pub table Sky | wetting: Int | sight: Int {
  clear       | -9           | 6
  cloud       | -2           | 5
  mist        | 2            | 1
  drizzle     | 12           | 4
  rain        | 30           | 3
}

pub fn Sky.is_falling(self) -> Bool { self is :drizzle | :rain }

// What may follow each kind of weather. One that's listed twice is twice as likely.
table followers(sky: Sky) -> [Sky; 5] {
  :clear   => [:cloud, :cloud, :cloud, :drizzle, :rain]
  :cloud   => [:clear, :mist, :drizzle, :rain, :rain]
  :mist    => [:clear, :clear, :cloud, :drizzle, :drizzle]
  :drizzle => [:clear, :cloud, :mist, :rain, :rain]
  :rain    => [:clear, :clear, :cloud, :mist, :drizzle]
}

pub const forecast_hours = 6

// The sky for each hour, and the sky that the walker expects then.
pub type Weather { actual: List<Sky>, expected: List<Sky> }

const hours = last_train / hour + forecast_hours + 1

// It always starts fine. The forecast may be an hour out on when each spell ends, and so may miss a
// short one.
pub fn generate(edit rng: Rng) -> Weather {
  var weather = Weather { actual: [], expected: [] }
  var sky = Sky.clear, end = setting_out / hour + 2
  while weather.actual.size <= hours {
    weather.actual.grow_to(end, sky)
    weather.expected.grow_to(end + rng.between(-1, 1), sky)
    sky = followers(sky)[rng.below(5)]
    end += rng.between(2, 4)
  }

  weather
}

// The same sky throughout, for trying a rule in one kind of weather.
pub fn constant(sky: Sky) -> Weather {
  Weather { actual: List.filled(hours, sky), expected: List.filled(hours, sky) }
}

pub fn Weather.at(self, time: Int) -> Sky { @actual[time / hour] }

// The rivers are in spate while it rains hard, and for two hours after it stops.
pub fn Weather.has_spate_at(self, time: Int) -> Bool {
  claim if time >= setting_out {
    result == any minute in time - 120..=time { @at(minute) is :rain }
  }

  [0, hour, 2 * hour].any(ago => @at(time - ago) is :rain)
}

// She can see this hour's weather and the next hour's coming. The rest is a guess.
pub fn Weather.forecast(self, time: Int, hours_ahead: Int) -> Sky {
  require 0 <= hours_ahead <= forecast_hours

  then = time / hour + hours_ahead
  if hours_ahead <= 1 { @actual[then] } else { @expected[then] }
}
