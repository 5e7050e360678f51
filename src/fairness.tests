// These drives are large enough to use up a test's steps, if the racks are searched for every pair
// of people.
import ./clothing { Garment, Kind, Part }
import ./planner
import ./samples { child, garment, requests_of, stock_of }
import ./wearer { ExtraRoom, Wearer }

const crowd = 1_500

// There's a set for each of a crowd of children, and one of every garment that's up to 3 warm.
fn storeroom() -> List<Garment> {
  var garments = samples.full_set().flat_map(each => List.filled(crowd, each))
  for kind in Kind.all {
    for size in kind.part.smallest..=kind.part.largest {
      for warmth in 1..=3 { garments.push(garment(kind, size, warmth)) }
    }
  }

  garments
}

fn roomy_child() -> Wearer {
  Wearer {
    ..child(),
    extra_room: ExtraRoom { head: 200, torso: 200, legs: 200, hands: 200, feet: 4 },
  }
}

// A crowd of these people comes before a crowd of children.
fn served_after(first: Wearer, garments: [Garment]) -> List<Int> {
  requests = requests_of(List.filled(crowd, first) + List.filled(crowd, child()))
  planner.assemble(requests, stock_of(garments)).plan.outfits.map(outfit => outfit.request.id)
}

test "people whom no mittens would keep warm don't hold up everyone else's round" {
  var cold = roomy_child()
  cold.warmth.hands = 10
  expect served_after(cold, storeroom()) == List.filled_by(crowd, at => crowd + at + 1)
}

type Shortage = no_layers | layers_that_dont_fit | one_pair

test "no shortage for any part of the body holds up a round" {
  (part, shortage) = (each(Part.all), each(Shortage.all))
  var cold = roomy_child()
  match part {
    :head => cold.warmth.head = 10
    :torso => cold.warmth.torso = 10
    :legs => cold.warmth.legs = 10
    :hands => cold.warmth.hands = 10
    :feet => cold.warmth.feet = 10
  }

  size = cold.need(part).size
  [outer, base] = Kind.all.filter(kind => kind.part == part) else panic("a part has two kinds")
  warmest: List<Garment> = match shortage {
    :no_layers => []
    :layers_that_dont_fit => [garment(outer, size, 5), garment(base, size + 1, 5)]
    :one_pair => [garment(outer, size, 5), garment(base, size, 5)]
  }

  lucky: List<Int> = if shortage == :one_pair { [1] } else { [] }
  expect served_after(cold, storeroom() + warmest)
    == lucky + List.filled_by(crowd, at => crowd + at + 1)
}
