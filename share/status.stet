// How far a batch has come, in the order that a librarian should attend to them.
pub table Status | label: Str        | tone: Literal {
  changed        | "Review again"    | "warning"
  short          | "Short"           | "warning"
  in_review      | "In review"       | "hue-2"
  ready          | "Ready to review" | "success"
  collecting     | "Collecting"      | "neutral"
  awaiting_seed  | "Awaiting seed"   | "primary"
  complete       | "In the library"  | "neutral"
  called_off     | "Called off"      | "neutral"
}

pub fn Status.is_open(self) -> Bool { self is :collecting | :ready | :in_review | :changed }

// Whether its blend has been confirmed, whatever has become of the jar.
pub fn Status.is_confirmed(self) -> Bool { self is :awaiting_seed | :short | :complete }

// Whether its jar may still be given seed, or be topped up.
pub fn Status.is_filling(self) -> Bool { self is :awaiting_seed | :short }
