import ./clothing { Garment, Kind }
import ./offering { cheapest_of_all, waste }
import ./samples { child, garment, requests_of, stock_of }
import ./sorting

type Height = Int where 44 <= it <= 230

// There's a coat and a sweater of every size and warmth, and one person who may have any that's
// large enough. They need two layers, and none is too light to be one of those.
fn full_rack(height: Height) -> Rack {
  var wearer = child(), garments = List<Garment>()
  (wearer.sizes.torso, wearer.warmth.torso, wearer.extra_room.torso) = (height, 6, 200)
  for kind in [Kind.coat, Kind.sweater] {
    for warmth in 1..=5 {
      for size in 44..=230 { garments.push(garment(kind, size, warmth)) }
    }
  }

  requests = requests_of([wearer])
  Rack(:torso, requests, sorting.lots(requests, stock_of(garments)))
}

test "samples are about their size, and each lot that fits gets its turn" {
  set_time_limit(120s)
  (height, size) = (each(44, 140, 229), each(100, 200))
  rack = full_rack(height)
  fitting = rack.lots.filter(lot => lot.label.garment.size >= height).map(lot => lot.position)
  var seen = Set<Size>(), priced = 0
  for seed in 0..300 {
    _ = cheapest_of_sample(rack, 0, Sample { size, seed: u64(seed), last: none }, (_, lot) => {
      priced += 1
      seen.add(lot.position)
      0
    })
  }

  expect seen == Set.of(fitting) and priced / 300 < size + 10
}

test "whatever is in a sample, a person can keep their last choice" (height: Height, seed: u64) {
  rack = full_rack(height)
  last = cheapest_of_all(rack, 0, (need, lot) => waste(need, lot.label.garment))
  sample = Sample { size: 20, seed, last }
  found = cheapest_of_sample(rack, 0, sample, (need, lot) => waste(need, lot.label.garment))
  expect last is not none and found?.cost() == last?.cost()
}
