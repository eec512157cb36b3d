import json { Json }

// The six coins, from the smallest to the largest. `full_spin_ms` is about how long each rattles
// when it's spun as hard as it can be.
pub table Kind | label: Str | radius_mm: Int | grams: Int | full_spin_ms: Int {
  heller       | "Heller"   | 10             | 3          | 5000
  kreuzer      | "Kreuzer"  | 12             | 5          | 6000
  ducat        | "Ducat"    | 14             | 8          | 7500
  groschen     | "Groschen" | 16             | 12         | 9000
  florin       | "Florin"   | 18             | 18         | 10_500
  thaler       | "Thaler"   | 21             | 28         | 12_000
}

pub Kind is Json
