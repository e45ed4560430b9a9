// The colors of a pot.
import ./paint { blend }

pub data Color { red: F64, green: F64, blue: F64 }

pub fn rgb(red: Int, green: Int, blue: Int) -> Color {
  Color { red: F64(red), green: F64(green), blue: F64(blue) }
}

pub fn Color.toward(self, other: Color, share: F64) -> Color {
  Color {
    red: blend(@red, other.red, share),
    green: blend(@green, other.green, share),
    blue: blend(@blue, other.blue, share),
  }
}

// Light runs from -1, which is deep shadow, to 1, which is a glint.
pub fn Color.lit(self, light: F64) -> Color {
  @toward(if light < 0.0 { rgb(22, 10, 8) } else { rgb(255, 246, 230) }, min(light.abs(), 1.0))
}

pub fn Color.css(self) -> Text { "rgb({@red.round()} {@green.round()} {@blue.round()})" }

// Gloss runs from 0 to 1.
pub data Surface { body: Color, lettering: Color, gloss: F64 }

pub const wet_clay = Surface { body: rgb(190, 108, 66), lettering: rgb(255, 240, 216), gloss: 0.0 }
