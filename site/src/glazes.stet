// The glazes that a finished pot can have.

pub table Glaze | title: Str {
  celadon       | "Celadon"
  cobalt        | "Cobalt"
  oxblood       | "Oxblood"
  honey         | "Honey"
  porcelain     | "Porcelain"
}
