// People and clothes for the tests.
import random
import ./appeal { Line }
import ./clothing { Garment, Kind, Part, Warmth }
import ./plan { Request, Stock }
import ./wearer { Sizes, Wearer }

pub fn garment(kind: Kind, size: Int, warmth: Warmth) -> Garment { Garment { kind, size, warmth } }

pub fn child(owns: [Garment] = []) -> Wearer {
  Wearer { sizes: Sizes { head: 54, torso: 140, legs: 134, hands: 5, feet: 34 }, owns: copy owns }
}

// One garment for each part of `child()`, which is just large enough and just warm enough.
pub fn full_set() -> List<Garment> {
  [
    garment(:hat, 54, 3),
    garment(:coat, 140, 5),
    garment(:trousers, 134, 3),
    garment(:mittens, 5, 3),
    garment(:boots, 34, 4),
  ]
}

// One garment for each part, of just the person's size and as warm as can be.
pub fn outerwear_for(wearer: Wearer) -> List<Garment> {
  [
    garment(:hat, wearer.sizes.head, 5),
    garment(:coat, wearer.sizes.torso, 5),
    garment(:trousers, wearer.sizes.legs, 5),
    garment(:mittens, wearer.sizes.hands, 5),
    garment(:boots, wearer.sizes.feet, 5),
  ]
}

pub const bat = Wearer { sizes: Sizes { head: 54, torso: 140, legs: 140, hands: 5, feet: 34 } }
pub const bats_clothes = outerwear_for(bat)

// Returns a line of an appeal as "2 boots 34-36 warmth 4".
pub fn describe(line: Line) -> Text {
  "{line.quantity} {line.kind.name} {line.min_size}-{line.max_size} warmth {line.min_warmth}"
}

// The ids count from 1.
pub fn stock_of(garments: [Garment]) -> Stock {
  var stock = Stock()
  for at, each in garments { stock[at + 1] = each }
  stock
}

pub fn requests_of(wearers: [Wearer]) -> List<Request> {
  List.filled_by(wearers.size, at => Request { id: at + 1, wearer: wearers[at] })
}

// A child who owns all that they need, except for these parts.
pub fn lacking(parts: [Part], also_owns: [Garment] = []) -> Wearer {
  child(full_set().filter(each => not parts.has(each.kind.part)) + also_owns)
}

// Sizes go up together with age, so people of one age compete for every part at once.
fn random_size(edit rng: random.Rng, part: Part, age: Int) -> Int {
  part.smallest + (age + rng.below(2)) * part.step
}

fn random_garment(edit rng: random.Rng, age: Int) -> Garment {
  is_outerwear = rng.chance(0.65)
  kind = Kind.all.filter(kind => kind.is_outerwear == is_outerwear)[rng.below(5)]
  garment(kind, random_size(edit rng, kind.part, age), [1, 1, 2, 2, 2, 3, 3, 4, 5][rng.below(9)])
}

// There may be up to 13 ages.
pub fn random_drive(seed: u64, people: Size, donations: Size, ages: Int) -> (List<Request>, Stock) {
  var rng = random.new(seed), wearers = List<Wearer>(), garments = List<Garment>()
  for _ in 0..people {
    age = rng.below(ages)
    var wearer = Wearer {
      sizes: Sizes {
        head: random_size(edit rng, :head, age),
        torso: random_size(edit rng, :torso, age),
        legs: random_size(edit rng, :legs, age),
        hands: random_size(edit rng, :hands, age),
        feet: random_size(edit rng, :feet, age),
      },
    }

    if rng.chance(0.2) { wearer.warmth.torso = 7 }
    if rng.chance(0.2) { wearer.extra_room.torso = 12 }
    for _ in 0..rng.below(8) { wearer.owns.push(random_garment(edit rng, age)) }
    wearers.push(wearer)
  }

  for _ in 0..donations {
    age = rng.below(ages + 1)
    garments.push(random_garment(edit rng, age))
  }

  (requests_of(wearers), stock_of(garments))
}

// The stock has up to four alike, of which each person may have returned any. Some of what they'd
// otherwise own, they've received.
pub fn drive_with_returns(seed: u64, people: Size, piles: Size) -> (List<Request>, Stock) {
  var rng = random.new(seed), requests = List<Request>(), garments = List<Garment>()
  (drawn, donated) = random_drive(seed, people, piles, ages: 2)
  for _, each in donated { garments += List.filled(1 + rng.below(4), each) }

  chance = [0.1, 0.2, 0.5][rng.below(3)]
  for each in drawn {
    var request = copy each
    request.received = request.wearer.owns.split_off(request.wearer.owns.size / 2)
    for id in 1..=garments.size {
      if rng.chance(chance) { request.returned.push(id) }
    }

    requests.push(request)
  }

  (requests, stock_of(garments))
}
