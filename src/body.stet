// How warm, rested and wet the walker is, and what each minute does to her.
import ./gear { Water, Wetness }
import ./weather { Sky }

// Warmth and energy are in hundredths of a percent, so that a minute's change is a whole number.
pub const percent = 100
pub const full = 100 * percent
pub type Level = Int where 0 <= it <= full

pub type Activity = walking | busy | resting | sleeping
pub type Shelter = open_air | wind | trees | tent | bothy

// `jumper` and `bag` are none unless she's in them.
pub data Conditions {
  sky: Sky,
  activity: Activity,
  shelter: Shelter = :open_air,
  is_dark: Bool = false,
  has_coat: Bool = false,
  jumper: Wetness? = none,
  bag: Wetness? = none,
}

pub data Body {
  warmth: Level = full,
  energy: Level = full,
  clothes: Water = 0,
  feet: Water = 0,
  is_limping: Bool = false,
}

// The water that cloth takes up each minute. It's negative if the cloth dries.
pub fn wetting(sky: Sky, is_dark: Bool, shelter: Shelter) -> Int {
  // Nothing dries out of doors at night, when the dew falls.
  outside = if is_dark { max(sky.wetting, 1) } else { sky.wetting }
  match shelter {
    :open_air => outside
    :wind => if outside < 0 { 2 * outside } else { outside }
    :trees => outside / 3
    :tent => -1
    :bothy => -14
  }
}

table air(shelter: Shelter, sky: Sky) -> Int {
  :bothy | _                 => 28
  :tent  | _                 => 0
  _      | :clear            => 2
  _      | :cloud            => -6
  _      | :mist or :drizzle => -12
  _      | :rain             => -16
}

// What a dry layer adds each minute. A damp one gives half of that, and a soaked one nothing.
fn insulation(layer: Wetness?, when_dry: Int) -> Int {
  match layer {
    some(:dry) => when_dry
    some(:damp) => when_dry / 2
    some(:soaked) | none => 0
  }
}

table chill(clothes: Wetness) -> Int {
  :dry    => 0
  :damp   => 7
  :soaked => 16
}

pub fn Body.has_wet_feet(self) -> Bool { gear.wetness_of(@feet) is not :dry }

pub fn Body.is_shivering(self) -> Bool { @warmth < 50 * percent }

// Numb fingers can't fold anything neatly.
pub fn Body.is_numb(self) -> Bool { @warmth < 30 * percent }

pub fn Body.is_weary(self) -> Bool { @energy < 20 * percent }

pub fn Body.warmth_change(self, now: Conditions) -> Int {
  var change = air(now.shelter, now.sky) - chill(gear.wetness_of(@clothes))
  change += insulation(now.jumper, 14) + insulation(now.bag, 18)
  if now.has_coat { change += 3 }
  if now.activity is :walking { change += 6 }
  if now.shelter is :wind { change -= 8 }
  if now.is_dark and now.shelter is not :bothy { change -= 14 }
  if @energy == 0 { change -= 28 }
  change
}

pub fn Body.is_sweating(self, now: Conditions) -> Bool {
  now.activity is :walking and @warmth >= 90 * percent and @warmth_change(now) >= 10
}

pub fn Body.energy_change(self, now: Conditions) -> Int {
  match now.activity {
    :walking => -@walking_effort(now)
    :busy => -2
    :resting => 3
    :sleeping => 10
  }
}

fn Body.walking_effort(self, now: Conditions) -> Int {
  var effort = 14
  if @has_wet_feet() { effort += 4 }
  if @is_sweating(now) { effort += 8 }
  if now.is_dark { effort += 10 }
  effort
}

pub fn Body.live_a_minute(edit self, now: Conditions) {
  @restore(warmth: @warmth_change(now), energy: @energy_change(now))

  // A raincoat keeps the rain out, and the damp in. She opens it under a roof.
  change = wetting(now.sky, now.is_dark, now.shelter)
  if not now.has_coat or now.shelter is :bothy | :tent {
    // Her own heat dries her clothes a little, which is enough to keep off mist and dew.
    @clothes = gear.after_wetting(@clothes, change - 2)
  }

  if now.shelter is :bothy or now.activity is :sleeping {
    @feet = gear.after_wetting(@feet, min(change, 0))
  }
}

// Both levels stop at empty and at full.
pub fn Body.restore(edit self, warmth: Int = 0, energy: Int = 0) {
  @warmth = (@warmth + warmth).clamp(0, full)
  @energy = (@energy + energy).clamp(0, full)
}
