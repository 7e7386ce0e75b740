fn after_hours(count: Int, now: Conditions, take start: Body = Body {}) -> Body {
  for _ in 0..count * 60 { start.live_a_minute(now) }
  start
}

const in_rain = Conditions { sky: :rain, activity: :walking }
const in_sun = Conditions { sky: :clear, activity: :walking }
const in_bed = Conditions { sky: :rain, activity: :sleeping, shelter: :tent, is_dark: true }

test "rain soaks and numbs a walker who has no coat on" {
  soaked = after_hours(5, in_rain)
  expect gear.wetness_of(soaked.clothes) == :soaked and soaked.is_numb()
  covered = after_hours(5, Conditions { ..in_rain, has_coat: true })
  expect covered.clothes == 0 and covered.warmth > 75 * percent
}

test "a coat or a jumper is tiring in the sun, and so are wet feet" {
  rested = after_hours(2, in_sun).energy
  expect after_hours(2, Conditions { ..in_sun, has_coat: true }).energy < rested
  expect after_hours(2, Conditions { ..in_sun, jumper: :dry }).energy < rested
  expect after_hours(2, in_sun, Body { feet: 1000 }).energy < rested
}

test "a night in the tent warms her only if the bag is dry" {
  tired = Body { warmth: 50 * percent, energy: 10 * percent }
  morning = after_hours(9, Conditions { ..in_bed, bag: :dry }, tired)
  expect morning.warmth > tired.warmth and morning.energy > 50 * percent
  expect after_hours(9, Conditions { ..in_bed, bag: :damp }, tired).warmth < tired.warmth
}

test "a bothy's fire dries and warms her in any weather" {
  fireside = Conditions { sky: each(Sky.all), activity: :resting, shelter: :bothy, is_dark: true }
  revived = after_hours(3, fireside, Body { warmth: 10 * percent, clothes: 1000, feet: 1000 })
  expect revived.clothes == 0 and revived.feet == 0 and not revived.is_numb()
}

test "trees keep off most of the rain, and wind dries things faster" {
  expect wetting(:rain, false, :trees) == 10 and wetting(:rain, false, :open_air) == 30
  expect wetting(:clear, false, :wind) == -18 and wetting(:clear, true, :wind) == 1
}

test "walking at night costs energy, and with none left she chills fast" {
  expect after_hours(2, Conditions { ..in_sun, is_dark: true }).energy
    < after_hours(2, in_sun).energy
  expect Body { energy: 1 }.warmth_change(in_sun) > 0
    and Body { energy: 0 }.warmth_change(in_sun) < -15
}
