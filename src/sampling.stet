// In a large drive, there's no time for each bid to look at every lot, so it looks at a sample.
import random
import ./layering { Choice }
import ./offering
import ./rack { Lot, Rack }
import ./wearer { Need }

// How many of a rack's lots a bid looks at, in a drive of this many people. With the most extra
// room, 1,870 kinds of garment can fit one person, and with the default, 190.
pub fn size_for(people: Size) -> Int { max(200, 2_000_000 / (people + 1)) }

// About `size` of the lots that fit someone, along with those of their `last` choice. They're drawn
// at random, since at even steps, two lots that make a good pair might never be seen together.
pub data Sample { size: Int, seed: u64, last: Choice? }

// It's quicker to draw neighbors together.
const lots_per_run = 10

pub fn cheapest_of_sample(
  rack: Rack,
  person: Size,
  sample: Sample,
  cost_of: fn(Need, Lot) -> Int?,
) -> Choice? {
  demand = rack.demands[person]
  fitting = rack.lots_that_fit(demand.need)
  if fitting.size <= sample.size { return offering.cheapest_of_all(rack, person, cost_of) }

  var offers = offering.owned(demand), rng = random.new(sample.seed)
  for run in fitting.chunks(lots_per_run) {
    if rng.below(fitting.size) < sample.size {
      offering.add_lots(edit offers, demand, run, cost_of)
    }
  }

  for at in sample.last.map(choice => choice.lots()) else [] {
    offering.add_lots(edit offers, demand, rack.lots[at..at + 1], cost_of)
  }

  layering.cheapest_with(demand.gifts, demand.need, offers)
}
