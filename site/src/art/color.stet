// Hue is in degrees, and saturation and lightness are percentages.
pub data Color { hue: F64, saturation: F64, lightness: F64 }

pub fn hsl(hue: F64, saturation: F64, lightness: F64) -> Color {
  Color { hue, saturation, lightness }
}

pub fn Color.lighter(self, by: F64) -> Color { Color { ..self, lightness: @lightness + by } }
pub fn Color.turned(self, by: F64) -> Color { Color { ..self, hue: @hue + by } }

pub fn Color.css(self, alpha: F64 = 1.0) -> Text {
  "hsl({@hue.to_fixed(0)} {@saturation.to_fixed(0)}% {@lightness.to_fixed(1)}% / {alpha.to_fixed(3)})"
}
