// The colours that the whole screen shares.
import extra/tui { Color, Style }

pub data Rgb { red: u8, green: u8, blue: u8 }

pub fn rgb(hex: u32) -> Rgb {
  Rgb { red: u8.wrap(hex >> 16), green: u8.wrap(hex >> 8), blue: u8.wrap(hex) }
}

type Percent = Int where 0 <= it <= 100

pub fn Rgb.blend(self, other: Rgb, share: Percent) -> Rgb {
  Rgb {
    red: mix(@red, other.red, share),
    green: mix(@green, other.green, share),
    blue: mix(@blue, other.blue, share),
  }
}

fn mix(from: Int, to: Int, share: Percent) -> u8 { u8((from * (100 - share) + to * share) / 100) }

pub fn Rgb.color(self) -> Color { :rgb(@red, @green, @blue) }

pub const paper = rgb(0x15171a)
pub const chalk = rgb(0xe4dfd0)
pub const faded = rgb(0x8b9096)
pub const amber = rgb(0xf0c05a)
pub const alarm = rgb(0xf2705e)
pub const water = rgb(0x6fb4f0)

pub fn ink(color: Rgb, on: Rgb = paper) -> Style {
  Style { color: color.color(), background: on.color() }
}

pub fn bold(color: Rgb, on: Rgb = paper) -> Style { Style { ..ink(color, on), bold: true } }
