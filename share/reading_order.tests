test isolated {
  ""                      => ""
  "José 豆 🌽\nPlot 7"    => "José 豆 🌽\nPlot 7"
  "فول بلدي"              => "\u{2068}فول بلدي\u{2069}"
  "Plot ٣"                => "\u{2068}Plot ٣\u{2069}"
  "\u{202e}Ann"           => "Ann"
  "\u{2069}דן\u{2067}"    => "\u{2068}דן\u{2069}"
  "דן\nלי"                => "\u{2068}דן\u{2069}\n\u{2068}לי\u{2069}"
  "می\u{200c}رود\u{200f}" => "\u{2068}می\u{200c}رود\u{200f}\u{2069}"
}
