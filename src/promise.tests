import random
import ./appeal { Group }
import ./planner
import ./samples { full_set, garment, lacking, requests_of, stock_of }
import ./wearer { ExtraRoom, Warmths, Wearer }

// Adds what the group asks for. With no `rng`, each gift is as small and as light as it may be.
fn donate(edit stock: Stock, group: Group, edit rng: random.Rng?) {
  for line in group.items {
    for _ in 0..line.quantity {
      var gift = garment(line.kind, line.min_size, line.min_warmth)
      if edit rng is some(chance) {
        gift.size += chance.below(line.max_size - line.min_size + 1)
        gift.warmth += chance.below(max_warmth - line.min_warmth + 1)
      }

      stock[1_000_000 + stock.size] = gift
    }
  }
}

fn expect_promises_kept(waiting: [Request], left: Stock, seed: u64, gives_least: Bool) {
  wanted = appeal.wanted(waiting, left)
  var stock = copy left, promised = 0
  var rng: random.Rng? = if gives_least { none } else { random.new(seed) }
  for group in wanted.groups {
    donate(edit stock, group, edit rng)
    promised += group.outfits
    outfits = keep(wanted.promises, waiting, stock).outfits(waiting)
    expect outfits.size >= promised and plan.Plan.checked(outfits, waiting, stock) is not none
  }
}

test "the promises alone finish the outfits of the first groups, whichever garments donors choose" (
  seed: u64,
  people: u8,
  donations: u8,
  gives_least: Bool,
) {
  set_time_limit(120s)
  (waiting, left) = samples.random_drive(seed, people, donations, ages: 3)
  expect_promises_kept(waiting, left, seed, gives_least)
}

test "the promises are kept without giving anyone what they returned" (
  seed: u64,
  gives_least: Bool,
) {
  set_time_limit(120s)
  (waiting, left) = samples.drive_with_returns(seed, 12, 25)
  expect_promises_kept(waiting, left, seed, gives_least)
}

// The auction alone finds 29 of these outfits.
test "a round finishes all that was promised, even if the donations are only just enough" {
  (requests, donated) = samples.random_drive(252, 100, 300, ages: 4)
  (waiting, left) = planner.assemble(requests, donated).plan.leaves(requests, donated)
  wanted = appeal.wanted(waiting, left)
  var stock = copy left, rng: random.Rng? = none
  for group in wanted.groups[..4] { donate(edit stock, group, edit rng) }
  expect wanted.groups[..4].sum(group => group.outfits) == 30
  expect planner.assemble(waiting, stock, wanted.promises).plan.outfits.size >= 30
}

// A request may be corrected or withdrawn after an appeal, and an older build leaves the promises
// of an earlier round in place.
test "promises that were made for another drive never lead to a wrong outfit" (
  seed: u64,
  other_seed: u64,
) {
  (earlier, earlier_stock) = samples.random_drive(other_seed, 20, 40, ages: 2)
  (waiting, stock) = samples.random_drive(seed, 15, 120, ages: 2)
  promises = appeal.wanted(earlier, earlier_stock).promises
  outfits = keep(promises + promises, waiting, stock).outfits(waiting)
  expect plan.Plan.checked(outfits, waiting, stock) is not none
}

test "a promise doesn't put its person before more outfits, or before an earlier request" {
  promised = Promise { request_id: 3, wishes: [wish.like(full_set()[1]), wish.like(full_set()[4])] }
  both = lacking([:torso, :feet])
  (others, served) = each(([lacking([:torso]), lacking([:feet])], 2), ([both, both], 1))
  assembled = planner.assemble(requests_of(others + [both]), stock_of(full_set()), [promised])
  expect assembled.plan.outfits.map(outfit => outfit.request.id) == [1, 2][..served]
}

// Sample drives mostly keep the defaults. Here the same crowd asks for any warmth and any room.
test "whatever caseworkers ask for, the appeal's items dress everyone whom a round leaves" (
  seed: u64,
  wants: [(Warmths, ExtraRoom); 4],
) {
  set_time_limit(120s)
  (drawn, donated) = samples.random_drive(seed, 12, 120, ages: 2)
  requests = requests_of(drawn.map(request => {
    (warmth, extra_room) = wants[request.id % wants.size]
    Wearer { ..request.wearer, warmth, extra_room }
  }))

  assembled = planner.assemble(requests, donated)
  expect assembled.plan.outfits.size <= assembled.most_possible

  (waiting, left) = assembled.plan.leaves(requests, donated)
  wanted = appeal.wanted(waiting, left)
  var stock = copy left, rng: random.Rng? = random.new(seed), promised = 0
  for group in wanted.groups {
    expect group.items_per_outfit >= 1
    donate(edit stock, group, edit rng)
    promised += group.outfits
    expect planner.assemble(waiting, stock, wanted.promises).plan.outfits.size >= promised
  }

  expect promised == waiting.size
}
