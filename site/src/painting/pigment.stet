// The color of each stuff, in the pan and on the paper.
import ../rules/stuff { Stuff }

pub data Color { red: F64, green: F64, blue: F64 }
pub Color is vector

pub fn Color.new(red: F64, green: F64, blue: F64) -> Color { Color { red, green, blue } }

pub fn Color.mixed(self, other: Color, share: F64) -> Color { self + (other - self) * share }

pub fn Color.css(self, opacity: F64 = 1.0) -> Text {
  "rgb({@red.round()} {@green.round()} {@blue.round()} / {opacity.clamp(0.0, 1.0).to_fixed(2)})"
}

pub table color_of(stuff: Stuff) -> Color {
  :water   => Color(196.0, 222.0, 232.0)
  :leek    => Color(186.0, 210.0, 104.0)
  :beet    => Color(200.0, 40.0, 108.0)
  :saffron => Color(252.0, 184.0, 28.0)
  :spinach => Color(44.0, 146.0, 100.0)
  :tomato  => Color(238.0, 78.0, 48.0)
  :cabbage => Color(66.0, 98.0, 204.0)
  :barley  => Color(218.0, 186.0, 128.0)
  :dough   => Color(240.0, 222.0, 186.0)
  :egg     => Color(252.0, 204.0, 84.0)
  :cheese  => Color(250.0, 208.0, 84.0)
  :sugar   => Color(228.0, 160.0, 72.0)
  :cinder  => Color(84.0, 56.0, 40.0)
  :solder  => Color(180.0, 190.0, 204.0)
  :rivet   => Color(196.0, 116.0, 72.0)
  :pitch   => Color(48.0, 44.0, 56.0)
}

// How much of each color of light one coat of it absorbs. Water only moves the paint that's there.
pub fn pigment_of(stuff: Stuff) -> Color {
  if stuff == :water { return Color(0.0, 0.0, 0.0) }
  color = color_of(stuff)
  Color((255.0 / color.red).ln(), (255.0 / color.green).ln(), (255.0 / color.blue).ln())
}
