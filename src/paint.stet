// The colors and marks that the screens share. Marks carry the meaning too, for a terminal that has
// no color.
import extra/tui { Color, Frame, Style }
import ./cliff { Mass, boulder_mass }
import ./valley { Rock }

pub data Rgb { red: u8, green: u8, blue: u8 }

pub fn rgb(hex: u32) -> Rgb {
  Rgb { red: u8.wrap(hex >> 16), green: u8.wrap(hex >> 8), blue: u8.wrap(hex) }
}

pub const night = rgb(0x10141c)
pub const chalk = rgb(0xe8e4d8)
pub const slate = rgb(0x8892a0)
pub const river_blue = rgb(0x2468a8)
pub const lake_blue = rgb(0x184c94)
pub const spray = rgb(0x78d0f8)
pub const foam = rgb(0xf0faff)
pub const gorge_dark = rgb(0x0a1a30)
pub const grass = rgb(0x4c8038)
pub const dry_bed = rgb(0x7c7460)
pub const cap_gray = rgb(0xb0aca0)
pub const amber = rgb(0xf0b040)
pub const alarm = rgb(0xf05040)
pub const thatch = rgb(0xf8e0a0)

pub table rock_color(rock: Rock) -> Rgb {
  :clay      => rgb(0xe0c890)
  :shale     => rgb(0x707c88)
  :sandstone => rgb(0xb06438)
  :granite   => rgb(0x382c40)
}

// The ground on the banks. None has more blue than green, so that it can't be taken for water.
pub table bank_color(rock: Rock) -> Rgb {
  :clay      => rgb(0xa89858)
  :shale     => rgb(0x548048)
  :sandstone => rgb(0x8c4c28)
  :granite   => rgb(0x907868)
}

// The denser the mark, the harder the rock.
pub table rock_mark(rock: Rock) -> Str {
  :clay      => "··"
  :shale     => "  "
  :sandstone => "░░"
  :granite   => "▓▓"
}

// How a boulder looks as it's ground down: from above, and in two rows from the side.
pub table Rubble | mark: Str | top: Str | base: Str {
  whole          | "()"      | "▄████▄" | "██████"
  worn           | "● "      | " ▄▄▄▄ " | "▐████▌"
  small          | "• "      | "      " | " ▄██▄ "
}

pub fn rubble_of(mass: Mass) -> Rubble {
  if mass * 3 > boulder_mass * 2 {
    :whole
  } else if mass * 3 > boulder_mass {
    :worn
  } else {
    :small
  }
}

// Moves this color `percent` of the way to the other.
pub fn Rgb.toward(self, other: Rgb, percent: Int) -> Rgb {
  require 0 <= percent <= 100

  Rgb {
    red: blend(@red, other.red, percent),
    green: blend(@green, other.green, percent),
    blue: blend(@blue, other.blue, percent),
  }
}

fn blend(from: Int, to: Int, percent: Int) -> u8 { u8(from + (to - from) * percent / 100) }

fn Rgb.color(self) -> Color { :rgb(@red, @green, @blue) }

pub fn ink(color: Rgb, ground: Rgb = night) -> Style {
  Style { color: color.color(), background: ground.color() }
}

pub fn bold(color: Rgb, ground: Rgb = night) -> Style { Style { ..ink(color, ground), bold: true } }

// A frame that's filled with the screens' dark background.
pub fn blank_frame(columns: Size, rows: Size) -> Frame {
  var frame = Frame.new((columns, rows))
  for y in 0..rows { frame.put(0, y, " ".repeat(columns), ink(chalk)) }
  frame
}

// A number from 0 to 99 that looks random, and is always the same for one place.
pub fn speckle(x: Int, y: Int) -> Int {
  mixed = (u32.wrap(x) *% 0x9e3779b1) ^ (u32.wrap(y) *% 0x85ebca6b)
  Int(((mixed ^ (mixed >> 15)) *% 0x2c1b3c6d) >> 16) % 100
}

expect rgb(0x00ff80).toward(rgb(0xff0080), 20) == rgb(0x33cc80)
