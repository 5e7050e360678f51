import ./clothing { Kind }
import ./samples { child, garment, requests_of, stock_of }

type Height = Int where 44 <= it <= 230
type SampleSize = Int where 1 <= it <= 400

// There's a coat and a sweater of every size and warmth, and one person who may have any that's
// large enough. They need two layers, and none is too light to be one of those.
fn full_rack(height: Height) -> Rack {
  var wearer = child(), garments = List<Garment>()
  (wearer.sizes.torso, wearer.warmth.torso, wearer.extra_room.torso) = (height, 6, 200)
  for kind in [Kind.coat, Kind.sweater] {
    for warmth in 1..=5 {
      for size in 44..=230 { garments.push(garment(kind, size, warmth)) }
    }
  }

  requests = requests_of([wearer])
  Rack(:torso, requests, sorting.lots(requests, stock_of(garments)))
}

test "a sample stays small, and each lot that fits gets its turn" (
  height: Height,
  size: SampleSize,
  first: u8,
) {
  rack = full_rack(height)
  fitting = rack.lots.filter(lot => lot.label.garment.size >= height).map(lot => lot.position)
  var seen = Set<Size>()
  for turn in 0..fitting.size.ceil_div(size) {
    var priced = 0
    _ = rack.cheapest_in(Sample { size, offset: first + turn, last: none }, 0, (_, lot) => {
      priced += 1
      seen.add(lot.position)
      0
    })

    expect priced < size + 10
  }

  expect seen == Set.of(fitting)
}

test "whatever is in a sample, a person can keep their last choice" (height: Height, offset: u8) {
  rack = full_rack(height)
  last = rack.cheapest(0, (need, lot) => waste(need, lot.label.garment))
  sample = Sample { size: 20, offset, last }
  found = rack.cheapest_in(sample, 0, (need, lot) => waste(need, lot.label.garment))
  expect last is not none and found?.cost() == last?.cost()
}
