import ../music/chord { Seat }

// Each part is from 0 to 255.
pub data Color { red: F64, green: F64, blue: F64 }
pub Color is vector

pub fn Color.of(hex: Int) -> Color {
  Color { red: F64(hex >> 16), green: F64((hex >> 8) & 255), blue: F64(hex & 255) }
}

pub fn Color.toward(self, other: Color, share: F64) -> Color { self + (other - self) * share }

pub fn Color.css(self, opacity: F64 = 1.0) -> Text {
  "rgb({@red.round()} {@green.round()} {@blue.round()} / {opacity.round_to(2)})"
}

// site/style.css has these three too.
pub const deep_water = Color.of(0x04141f)
pub const foam = Color.of(0xeaf6f6)
const snapper = Color.of(0xff6f61)

// The root is a snapper's own red. A seat has the same color in the sea, the list and the score.
pub fn seat_color(seat: Seat) -> Color {
  harmony = [0xffd166, 0x5eead4, 0xb9a2ff, 0xa3e86b, 0x7cc4ff, 0xffa8dc]
  if seat == 0 { snapper } else { Color.of(harmony[(seat - 1) % harmony.size]) }
}
