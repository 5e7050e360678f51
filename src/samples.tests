// People and clothes for the tests.
import ./clothing { Garment, Kind, Part, Warmth }
import ./plan { Request, Stock }
import ./wearer { Sizes, Wearer }

pub fn garment(kind: Kind, size: Int, warmth: Warmth) -> Garment { Garment { kind, size, warmth } }

pub fn child(owns: [Garment] = []) -> Wearer {
  Wearer { sizes: Sizes { head: 54, torso: 140, legs: 134, hands: 5, feet: 34 }, owns: copy owns }
}

// One garment for each part of `child()`, which is just large enough and just warm enough.
pub fn full_set() -> List<Garment> {
  [
    garment(:hat, 54, 3),
    garment(:coat, 140, 5),
    garment(:trousers, 134, 3),
    garment(:mittens, 5, 3),
    garment(:boots, 34, 4),
  ]
}

// The ids count from 1.
pub fn stock_of(garments: [Garment]) -> Stock {
  var stock = Stock()
  for at, each in garments { stock[at + 1] = each }
  stock
}

pub fn requests_of(wearers: [Wearer]) -> List<Request> {
  List.filled_by(wearers.size, at => Request { id: at + 1, wearer: wearers[at] })
}

// A child who owns all that they need, except for these parts.
pub fn lacking(parts: [Part], also_owns: [Garment] = []) -> Wearer {
  child(full_set().filter(each => not parts.has(each.kind.part)) + also_owns)
}
