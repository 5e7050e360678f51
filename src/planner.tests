import ./clothing { Garment, Part }
import ./exhaustive { can_dress_all, ways_to_dress }
import ./samples { child, full_set, garment, lacking, requests_of, stock_of }
import ./wearer { Wearer }

// Returns each outfit's request and donations, which both count from 1.
fn given(wearers: [Wearer], garments: [Garment]) -> List<(Int, List<Int>)> {
  assemble(requests_of(wearers), stock_of(garments)).plan.outfits
    .map(outfit => (outfit.request.id, outfit.donation_ids()))
}

expect given([], full_set()).is_empty()
expect given([child()], []).is_empty()
expect given([lacking([])], full_set()) == [(1, [])]

test "the earlier of two requests gets the only outfit" {
  expect given([child(), child()], full_set()) == [(1, [1, 2, 3, 4, 5])]
}

test "someone whose outfit can't be finished holds nothing back" {
  expect given([child(), lacking([:torso])], full_set()[..4]) == [(2, [2])]
}

test "what a person owns is layered with a donation, over it or under it" {
  expect given([lacking([:torso], [garment(:sweater, 140, 2)])], [garment(:coat, 140, 3)])
    == [(1, [1])]
  expect given([lacking([:torso], [garment(:coat, 140, 3)])], [garment(:sweater, 140, 2)])
    == [(1, [1])]
}

test "boots that a person owns don't count if they're outgrown or too roomy" {
  wearer = lacking([:feet], [garment(:boots, each(33, 37), 5)])
  expect given([wearer], full_set()) == [(1, [5])]
}

test "what a person has received counts as their own if it fits, on top of a full wardrobe" {
  (wearer, boots) = (child(List.filled(50, garment(:sweater, 140, 2))), each(33, 34, 36, 37))
  received = full_set().filter(each => each.kind is :hat | :trousers | :mittens)
    + [garment(:coat, 140, 3), garment(:boots, boots, 4)]
  outfits = assemble([Request { id: 1, wearer, received }], stock_of(full_set())).plan.outfits
  packed: List<Int> = if boots is 34 | 36 { [] } else { [5] }
  expect outfits.map(outfit => outfit.donation_ids()) == [packed]
}

test "the closest fit is chosen, and the lightest that will do" {
  coats = [garment(:coat, 158, 5), garment(:coat, 146, 5), garment(:coat, 134, 5)]
  expect given([lacking([:torso])], coats) == [(1, [2])]
  expect given([lacking([:head])], [garment(:hat, 54, 5), garment(:hat, 54, 3)]) == [(1, [2])]
}

fn needing_boots(size: Int) -> Wearer {
  var wearer = lacking([:feet])
  wearer.sizes.feet = size
  wearer
}

test "people move up a size to free the only boots that fit someone else" {
  boots = [garment(:boots, 34, 4), garment(:boots, 36, 4), garment(:boots, 38, 4)]
  expect given([needing_boots(36), needing_boots(34), needing_boots(32)], boots)
    == [(1, [3]), (2, [2]), (3, [1])]
}

test "someone changes to two layers to free the only coat that fits someone else" {
  var tall = lacking([:torso])
  tall.sizes.torso = 146
  garments = [garment(:coat, 146, 5), garment(:coat, 140, 3), garment(:sweater, 140, 2)]
  expect given([lacking([:torso]), tall], garments) == [(1, [2, 3]), (2, [1])]
}

// `assemble` panics if its plan fails the check.
test "any drive gets a plan that passes the check" (seed: u64, people: u8, donations: u8) {
  (requests, stock) = samples.random_drive(seed, people, 4 * Int(donations), ages: 4)
  assembled = assemble(requests, stock)
  expect assembled.plan.outfits.size <= assembled.most_possible
}

test "two people who each lack one garment come before one who lacks both" {
  wearers = [lacking([:torso, :feet]), lacking([:torso]), lacking([:feet])]
  expect given(wearers, full_set()) == [(2, [2]), (3, [5])]
}

fn most_by_trying_everything(requests: [Request], stock: Stock) -> Int {
  var groups: List<List<Request>> = [[]]
  for request in requests {
    groups += groups.map(group => group + [request]).filter(group => {
      Part.all.all(part => can_dress_all(group.map(one => ways_to_dress(one, part, stock)), []))
    })
  }

  groups.map(group => group.size).max() else panic("the empty group is always there")
}

fn expect_best_possible(seed: Int) {
  (requests, stock) = samples.random_drive(u64(seed), 6, 20 + seed % 20, ages: 2)
  assembled = assemble(requests, stock)
  most = most_by_trying_everything(requests, stock)
  expect (seed, assembled.plan.outfits.size) == (seed, most)
  expect assembled.most_possible >= most
}

test "a thousand small drives each get as many outfits as trying everything does" {
  set_time_limit(120s)
  for seed in 0..1_000 { expect_best_possible(seed) }
}

test "small drives whose prices once settled badly get as many outfits as they can" {
  expect_best_possible(each(2_095, 4_309, 5_352, 27_668, 33_417))
}

test "a drive of 300 gets within one outfit of the most that's possible" {
  (requests, stock) = samples.random_drive(1, 300, each(600, 1_200, 2_000), ages: 13)
  assembled = assemble(requests, stock)
  expect assembled.most_possible - 1 <= assembled.plan.outfits.size <= assembled.most_possible
}

test "of people with the same needs, the earliest are dressed, even after an auction" {
  wearers = List.filled(3, lacking([:torso, :feet]))
    + List.filled(10, lacking([:torso]))
    + List.filled(10, lacking([:feet]))
  garments = full_set() + full_set() + full_set()
  expect given(wearers, garments).map(((id, _)) => id) == [4, 5, 6, 14, 15, 16]
}

fn expect_queue_is_kept(requests: [Request], stock: Stock) {
  outfits = assemble(requests, stock).plan.outfits
  for request in requests {
    if outfits.any(outfit => outfit.request.id == request.id) { continue }
    for giver in request.id..=requests.size {
      var left = copy stock
      left.retain((id, _) => {
        outfits.all(outfit => outfit.request.id == giver or not outfit.donation_ids().has(id))
      })

      expect Part.all.any(part => ways_to_dress(request, part, left).is_empty())
    }
  }
}

test "nobody waits who could be dressed from what's left, with one later request's outfit" (
  seed: u64,
) {
  set_time_limit(120s)
  (requests, stock) = samples.random_drive(seed, 12, 45, ages: 2)
  expect_queue_is_kept(requests, stock)
}

// ## Returned garments

test "three people share three boots that are alike as well as can be, whoever returned which" {
  set_time_limit(120s)
  stock = stock_of(List.filled(3, garment(:boots, 34, 4)))
  for returns in 0..512 {
    requests = List.filled_by(3, at => {
      returned = [1, 2, 3].filter(id => (returns >> (3 * at + id - 1)) % 2 == 1)
      Request { id: at + 1, wearer: lacking([:feet]), returned }
    })

    outfits = assemble(requests, stock).plan.outfits
    expect (returns, outfits.size) == (returns, most_by_trying_everything(requests, stock))
  }
}

test "small drives with returns each get as many outfits as trying everything does" {
  set_time_limit(120s)
  for seed in 0..500 {
    (requests, stock) = samples.drive_with_returns(u64(seed), 5, 20 + seed % 10)
    (assembled, most) = (assemble(requests, stock), most_by_trying_everything(requests, stock))
    expect (seed, assembled.plan.outfits.size) == (seed, most) and assembled.most_possible >= most
  }
}

test "nobody loses their place in the queue for having returned something" (seed: u64) {
  set_time_limit(120s)
  (requests, stock) = samples.drive_with_returns(seed, 12, 30)
  expect_queue_is_kept(requests, stock)
}

// This would use up a test's steps, if each returned garment were a lot of its own.
test "a crowd who each returned the same kind of boots get each other's" {
  requests = List.filled_by(3_000, at => {
    Request { id: at + 1, wearer: lacking([:feet]), returned: [at + 1] }
  })

  stock = stock_of(List.filled(requests.size, garment(:boots, 34, 4)))
  expect assemble(requests, stock).plan.outfits.size == requests.size
}
