// The colors of the marbles and the cups, which the canvas and the markup share.

// `slip` is the color of the track that a marble leaves.
pub table Glass | light: Literal | dark: Literal | slip: Literal {
  blue          | "#6cc4ff"      | "#12467e"     | "#9fdcff"
  yellow        | "#ffd84d"      | "#9a6200"     | "#ffe27a"
  green         | "#5fe3b0"      | "#0c5e4a"     | "#9cf0c8"
  pink          | "#ff8fb8"      | "#8e1c4d"     | "#ffc2d9"
  white         | "#fffaf0"      | "#8a8378"     | "#fff6e6"
  violet        | "#b79bff"      | "#432a96"     | "#cfbcff"
}

pub fn glass_of(marble_number: Size) -> Glass { Glass.all[marble_number % Glass.all.size] }

pub table Glaze | label: Str | light: Literal | dark: Literal {
  cobalt        | "Cobalt"   | "#6f9be0"      | "#1b2f63"
  celadon       | "Celadon"  | "#9fd0b4"      | "#2f5a49"
  honey         | "Honey"    | "#e8b654"      | "#6e4610"
  plum          | "Plum"     | "#bd7fb0"      | "#4d2148"
  ivory         | "Ivory"    | "#efe5d0"      | "#7a6d58"
  oxblood       | "Oxblood"  | "#d96a5c"      | "#5c1712"
}

pub fn glaze_of(cup_number: Size) -> Glaze { Glaze.all[cup_number % Glaze.all.size] }

pub const gold = "#ffd27a"
pub const chalk = "#fff8ec"
