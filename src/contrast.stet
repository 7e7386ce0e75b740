// Keeps every character readable, whichever colours the terminal has.
import colors { ColorSupport }
import extra/tui { Color, Frame, Run, Style }
import ./paint { Rgb, rgb }

// WCAG asks for this much in symbols and large text.
const least_contrast = 3.0

// Lightens or darkens each character that's too like its background. Backgrounds don't change.
pub fn make_readable(edit frame: Frame, palette: ColorSupport) {
  if palette is :plain | :no_color { return }
  var known = Map<Style, Style>()
  var rows = frame.runs()
  for row, edit runs in rows {
    for edit run in runs {
      run.style = known.get_or_insert_by(run.style, () => readable(run.style, palette))
    }

    frame.put_row(0, row, runs)
  }
}

fn readable(style: Style, palette: ColorSupport) -> Style {
  :rgb(red, green, blue) = style.color else panic("all that's drawn has a colour from paint")
  ground = Shade.of(style.background, palette)
  for share in 0..=100 by 4 {
    for extreme in [rgb(0xffffff), rgb(0x000000)] {
      color = Rgb { red, green, blue }.blend(extreme, share).color()
      ink = Shade.of(color, palette)
      if ink.stands_out_from(ground) {
        // Among 16 colours, many terminals draw bold text in the bright one.
        return Style { ..style, color, bold: style.bold and ink.bright().stands_out_from(ground) }
      }
    }
  }

  panic("black or white stands out from any colour")
}

// A colour as the terminal is told it. The first 8 numbers are dim, and the next 8 are bright.
type Shade = numbered(u8) | exact(Rgb)

// The library chooses the nearest in the palette, and only tells which by the code that it writes.
fn Shade.of(color: Color, palette: ColorSupport) -> Shade {
  written = tui.format_runs([Run { text: "x", style: Style { color } }], palette)
  match Style {}.after_codes(written.trim_prefix("\x1b[").cut('m').0).color {
    :rgb(red, green, blue) => :exact(Rgb { red, green, blue })
    :numbered(number) => :numbered(number)
    named => :numbered(u8(dim_colors.find(named) else panic("it was given a colour")))
  }
}

const dim_colors: [Color; 8] = [:black, :red, :green, :yellow, :blue, :magenta, :cyan, :white]

fn Shade.bright(self) -> Shade {
  if self is :numbered(number) and number < 8 { :numbered(number + 8) } else { self }
}

fn Shade.dim(self) -> Shade {
  if self is :numbered(number) and 8 <= number < 16 { :numbered(number - 8) } else { self }
}

// Linux's console draws a bright background as the dim one.
fn Shade.stands_out_from(self, ground: Shade) -> Bool {
  contrast(self, ground) >= least_contrast and contrast(self, ground.dim()) >= least_contrast
}

fn contrast(one: Shade, other: Shade) -> F64 {
  (a, b) = (luminance(one.in_xterm()) + 0.05, luminance(other.in_xterm()) + 0.05)
  max(a, b) / min(a, b)
}

const linear = List.filled_by(256, channel => colors.srgb_to_linear(F64(channel) / 255.0))

fn luminance(color: Rgb) -> F64 {
  0.2126 * linear[color.red] + 0.7152 * linear[color.green] + 0.0722 * linear[color.blue]
}

// A theme can change these, but the rest of the 256 are the same everywhere.
const first_sixteen: [u32; 16] = [
  0x000000, 0xcd0000, 0x00cd00, 0xcdcd00, 0x0000ee, 0xcd00cd, 0x00cdcd, 0xe5e5e5,
  0x7f7f7f, 0xff0000, 0x00ff00, 0xffff00, 0x5c5cff, 0xff00ff, 0x00ffff, 0xffffff,
]

const cube_levels: [u8; 6] = [0, 95, 135, 175, 215, 255]

fn Shade.in_xterm(self) -> Rgb {
  match self {
    :exact(color) => color
    :numbered(number) if number < 16 => rgb(first_sixteen[number])
    :numbered(number) if number < 232 => Rgb {
      red: cube_levels[(number - 16) / 36],
      green: cube_levels[(number - 16) / 6 % 6],
      blue: cube_levels[(number - 16) % 6],
    }
    :numbered(number) => rgb(0x080808 + 0x0a0a0a * u32(number - 232))
  }
}
