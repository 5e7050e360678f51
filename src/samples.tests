// People and clothes for the tests.
import ./clothing { Garment, Kind, Warmth }
import ./wearer { Sizes, Wearer }

pub fn garment(kind: Kind, size: Int, warmth: Warmth) -> Garment { Garment { kind, size, warmth } }

pub fn child(owns: [Garment] = []) -> Wearer {
  Wearer { sizes: Sizes { head: 54, torso: 140, legs: 134, hands: 5, feet: 34 }, owns: copy owns }
}
