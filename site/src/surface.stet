// The colors of a pot.
import ./glazes { Glaze }
import ./paint { blend }
import ./recipe { Recipe }

pub data Color { red: F64, green: F64, blue: F64 }

pub fn rgb(red: Int, green: Int, blue: Int) -> Color {
  Color { red: F64(red), green: F64(green), blue: F64(blue) }
}

pub fn Color.toward(self, other: Color, share: F64) -> Color {
  Color {
    red: blend(@red, other.red, share),
    green: blend(@green, other.green, share),
    blue: blend(@blue, other.blue, share),
  }
}

// Light runs from -1, which is deep shadow, to 1, which is a glint.
pub fn Color.lit(self, light: F64) -> Color {
  @toward(if light < 0.0 { rgb(22, 10, 8) } else { rgb(255, 246, 230) }, min(light.abs(), 1.0))
}

pub fn Color.css(self) -> Text { "rgb({@red.round()} {@green.round()} {@blue.round()})" }

// The color runs from `foot` up to `body`. Gloss runs from 0 to 1, and each seam is a place along
// the coil.
pub data Surface {
  foot: Color,
  body: Color,
  lettering: Color,
  gloss: F64 = 1.0,
  seams: List<Int> = [],
}

const wet_clay = Surface {
  foot: rgb(176, 98, 60),
  body: rgb(194, 112, 68),
  lettering: rgb(255, 240, 216),
  gloss: 0.0,
}

const red_hot = Surface {
  foot: rgb(255, 96, 20),
  body: rgb(255, 190, 70),
  lettering: rgb(255, 255, 235),
  gloss: 0.0,
}

pub fn glazed(glaze: Glaze) -> Surface {
  (foot, body, lettering) = match glaze {
    :celadon => (rgb(44, 104, 98), rgb(112, 172, 150), rgb(250, 252, 232))
    :cobalt => (rgb(22, 38, 104), rgb(56, 104, 200), rgb(244, 246, 255))
    :oxblood => (rgb(72, 14, 30), rgb(176, 38, 44), rgb(255, 220, 150))
    :honey => (rgb(170, 96, 26), rgb(232, 174, 62), rgb(62, 30, 12))
    :porcelain => (rgb(196, 206, 216), rgb(240, 238, 230), rgb(28, 58, 156))
  }

  Surface { foot, body, lettering }
}

// As `fired` runs from 0 to 1, wet clay glows in the kiln and then cools into its glaze.
pub fn surface_of(recipe: Recipe, fired: F64) -> Surface {
  (from, to, share) = if fired < 0.4 {
    (wet_clay, red_hot, fired / 0.4)
  } else {
    (red_hot, glazed(recipe.glaze), (fired - 0.4) / 0.6)
  }

  Surface {
    foot: from.foot.toward(to.foot, share),
    body: from.body.toward(to.body, share),
    lettering: from.lettering.toward(to.lettering, share),
    gloss: blend(from.gloss, to.gloss, share),
    seams: recipe.seams(),
  }
}
