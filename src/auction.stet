// Decides whom to dress when there isn't enough for everyone.
//
// Each lot has a price, and each person takes their cheapest outfit if that costs less than an
// outfit is worth. A lot may be oversold, and its price then rises. So people who need several
// scarce garments give way to a larger number who need one each. This is the augmented Lagrangian
// method, and its prices also show how many outfits are possible at most.
import random
import ./draft { Draft }
import ./layering { Choice }
import ./offering { cheapest_of_all, waste }
import ./rack { Lot, Rack }
import ./sampling { Sample, cheapest_of_sample }

// This is far more than a garment's `waste`, which then only breaks near ties.
const outfit_worth = 1_000_000

// In the first turns of a cycle, prices react less and less, until they settle. That leaves many
// lots a little oversold. So in the other turns, overselling costs more and more, until the bids
// fit the stock. These numbers, and those in `move_prices`, were tuned on generated drives.
const turns_per_cycle = 130
const settling_turns = 80
const turns_per_attempt = 10

type Auction {
  bids: Draft,
  turn: Size = 0,
  steepness: Int = outfit_worth,    // How much prices react to demand.
  rng: random.Rng = random.new(0),  // It's seeded, so that a drive always gets the same plan.
}

// Takes an empty draft. Returns the fullest that it sees, and how many outfits are possible at
// most.
pub fn run(take bids: Draft, cycles: Int) -> (Draft, Int) {
  var sale = Auction { bids }
  var best = sale.draft(), most_possible = sale.most_possible()
  for _ in 0..cycles * turns_per_cycle / turns_per_attempt {
    if best.outfit_count() == most_possible { break }
    for _ in 0..turns_per_attempt { sale.take_bids() }
    most_possible = min(most_possible, sale.most_possible())
    attempt = sale.draft()
    if attempt.outfit_count() > best.outfit_count() { best = attempt }
  }

  (best, most_possible)
}

// Buyers are counted in halves, since one who joins pays the price halfway through joining. A large
// lot's price moves less for each.
fn price_with(lot: Lot, half_buyers: Int, steepness: Int) -> Int {
  max(0, lot.price + steepness * (half_buyers - 2 * lot.spare()) / (2 * lot.ids.size + 4))
}

fn total_cost(choices: [Choice]) -> Int { choices.sum(choice => choice.cost()) }

// Returns a choice from each rack, or none as soon as they cost as much as an outfit is worth.
// `from_rack` is also given the rack's position.
fn Auction.worth_buying(self, from_rack: fn(Size, Rack) -> Choice?) -> List<Choice>? {
  var choices = List<Choice>()
  for at, each in @bids.racks {
    choices.push(try from_rack(at, each))
    if total_cost(choices) >= outfit_worth { return none }
  }

  choices
}

// Everyone chooses again, in turn, and then the prices move.
fn Auction.take_bids(edit self) {
  var order = List.filled_by(@bids.people, person => person)
  @rng.shuffle(edit order)
  for person in order { @take_bid(person) }
  @move_prices()
}

fn Auction.take_bid(edit self, person: Size) {
  seed = u64(@turn * @bids.people + person)
  last = @bids.racks.map(each => each.choice(person))
  @bids.release(person)
  bid = @worth_buying((at, each) => {
    sample = Sample { size: @bids.sample_size, seed, last: last[at] }
    cheapest_of_sample(each, person, sample, (need, lot) => {
      price_with(lot, half_buyers: 1, steepness: @steepness) + waste(need, lot.label.garment)
    })
  })

  if bid is some(choices) { @bids.give(person, choices) }
}

fn Auction.move_prices(edit self) {
  is_settling = @turn < settling_turns
  steepness = if is_settling { @steepness } else { @steepness / 4 }
  for edit each in @bids.racks { each.set_prices(lot => price_with(lot, 0, steepness)) }

  @turn = (@turn + 1) % turns_per_cycle
  percent = if is_settling { 94 } else { 113 }
  @steepness = if @turn == 0 { outfit_worth } else { @steepness * percent / 100 }
}

// Turns the bids into a draft that the stock can supply, by dropping the latest requests.
fn Auction.draft(self) -> Draft {
  var supplied = copy @bids
  for person in reverse 0..supplied.people {
    if supplied.racks.any(each => each.is_oversold(person)) { supplied.release(person) }
  }

  supplied.fill()
  supplied
}

// Any plan's worth is what its garments cost, plus what its people have left over. The first is at
// most the price of the whole stock, and the second is at most what they'd have left from their
// cheapest outfits. That's so for any prices from 0 up, however poorly they've settled. It
// wouldn't be for the cheapest of a sample.
fn Auction.most_possible(self) -> Int {
  var worth = @bids.racks.sum(each => each.lots.sum(lot => lot.price * lot.ids.size))
  for person in 0..@bids.people {
    if @worth_buying((_, each) => cheapest_of_all(each, person, (_, lot) => lot.price))
        is some(choices) {
      worth += outfit_worth - total_cost(choices)
    }
  }

  worth / outfit_worth
}
