// Sends a frame to a terminal emulator, as the game would, and works out what could be read there.
import colors { ColorSupport }
import extra/tui { Color, Frame, Style }

pub const palettes: [ColorSupport; 3] = [:ansi16, :ansi256, :true_color]

// These are xterm's, in the order of their numbers.
const sixteen = [
  0x000000, 0xcd0000, 0x00cd00, 0xcdcd00, 0x0000ee, 0xcd00cd, 0x00cdcd, 0xe5e5e5,
  0x7f7f7f, 0xff0000, 0x00ff00, 0xffff00, 0x5c5cff, 0xff00ff, 0x00ffff, 0xffffff,
]

const named: [Color; 8] = [:black, :red, :green, :yellow, :blue, :magenta, :cyan, :white]

fn number_of(color: Color) -> Int {
  if color is :numbered(number) { return number }
  named.find(color) else panic("the terminal's own colours could be anything")
}

fn channels(color: Color) -> List<Int> {
  if color is :rgb(red, green, blue) { return [red, green, blue] }
  number = number_of(color)
  if number < 16 {
    return [16, 8, 0].map(shift => (sixteen[number] >> shift) & 0xff)
  }

  if number >= 232 { return List.filled(3, 8 + 10 * (number - 232)) }
  [36, 6, 1].map(step => [0, 95, 135, 175, 215, 255][(number - 16) / step % 6])
}

fn luminance(color: Color) -> F64 {
  light = channels(color).map(channel => colors.srgb_to_linear(F64(channel) / 255.0))
  0.2126 * light[0] + 0.7152 * light[1] + 0.0722 * light[2]
}

// WCAG asks for a contrast of 3 to 1 in symbols and large text.
fn stands_out(ink: Color, ground: Color) -> Bool {
  (one, other) = (luminance(ink) + 0.05, luminance(ground) + 0.05)
  max(one, other) >= 3.0 * min(one, other)
}

// With 16 colours, some terminals brighten bold text, and Linux's console has no bright
// backgrounds.
fn can_be_read(style: Style, palette: ColorSupport) -> Bool {
  if palette is not :ansi16 { return stands_out(style.color, style.background) }
  (ink, ground) = (u8(number_of(style.color)), u8(number_of(style.background)))
  [ink, if style.bold { ink | 8 } else { ink }].all(drawn => {
    [ground, ground & 7].all(behind => stands_out(:numbered(drawn), :numbered(behind)))
  })
}

// The frame's text, with a blank for each character that can't be read.
pub fn readable_text(frame: Frame, palette: ColorSupport) -> Text {
  var display = tui.Display.new(tui.Modes { palette })
  var terminal = tui.Pane.new(frame.columns, frame.rows, 0)
  _ = terminal.push(display.draw(frame))
  var seen = Frame.new((frame.columns, frame.rows))
  for row, runs in terminal.frame(0).runs() {
    seen.put_row(0, row, runs.map(run => {
      if run.text.is_blank() or can_be_read(run.style, palette) { return run }
      tui.Run { text: " ".repeat(run.text.char_count()) }
    }))
  }

  seen.text()
}
