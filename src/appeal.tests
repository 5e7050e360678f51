import random
import ./clothing { Garment, Part }
import ./exhaustive { can_dress_all, ways_to_dress }
import ./planner
import ./samples { describe, garment, lacking, requests_of, stock_of }
import ./wearer { Wearer }

fn asks(wearers: [Wearer], garments: [Garment] = []) -> List<Text> {
  wanted(requests_of(wearers), stock_of(garments)).groups.map(group => {
    "{group.outfits} from {group.items.map(describe).join(", ")}"
  })
}

expect asks([]).is_empty()

test "garments that finish an outfit each come first, with the most wanted at the top" {
  expect asks([lacking([:head, :hands]), lacking([:torso]), lacking([:feet]), lacking([:feet])])
    == [
      "3 from 2 boots 34-36 warmth 4, 1 coat 140-158 warmth 5",
      "1 from 1 hat 54-58 warmth 3, 1 mittens 5-7 warmth 3",
    ]
}

test "one coat in stock isn't counted for two people" {
  expect asks([lacking([:torso, :feet]), lacking([:torso, :feet])], [garment(:coat, 140, 5)])
    == ["1 from 1 boots 34-36 warmth 4", "1 from 1 coat 140-158 warmth 5, 1 boots 34-36 warmth 4"]
}

test "stock is counted for whoever it brings nearest to an outfit" {
  wearers = [lacking([:torso, :hands, :feet]), lacking([:torso, :feet])]
  expect asks(wearers, [garment(:coat, 140, 5)])[0] == "1 from 1 boots 34-36 warmth 4"
}

fn with_smaller_head(take wearer: Wearer) -> Wearer {
  wearer.sizes.head = 50
  wearer
}

test "no hat is asked for if the stock has one for everybody" {
  hats = [garment(:hat, 54, 3), garment(:hat, 56, 3)]
  first = lacking([:head, :feet])
  expect asks([first, with_smaller_head(first)], hats) == ["2 from 2 boots 34-36 warmth 4"]
  expect asks([first, with_smaller_head(lacking([:head, :hands, :feet]))], hats)
    == ["1 from 1 boots 34-36 warmth 4", "1 from 1 mittens 5-7 warmth 3, 1 boots 34-36 warmth 4"]
}

test "stock that brings two people within one item isn't counted for just one" {
  wearers = [lacking([:head, :torso, :feet]), lacking([:head, :feet]), lacking([:torso, :feet])]
  expect asks(wearers, samples.full_set()[..2])[0] == "2 from 2 boots 34-36 warmth 4"
}

test "a sweater that's owned or in stock makes a lighter coat do" {
  sweater = garment(:sweater, 140, 3)
  expect asks([lacking([:torso], [sweater])]) == ["1 from 1 coat 140-158 warmth 2"]
  expect asks([lacking([:torso]), lacking([:torso])], [sweater])
    == ["2 from 1 coat 140-158 warmth 2, 1 coat 140-158 warmth 5"]
}

test "what a person has received isn't asked for, and makes a lighter coat do" {
  received = [garment(:sweater, 140, 3), garment(:boots, 34, 4)]
  request = Request { id: 1, wearer: lacking([:torso, :feet]), received }
  items = wanted([request], Stock()).groups.flat_map(group => group.items)
  expect items.map(line => (line.kind, line.min_warmth)) == [(Kind.coat, 2)]
}

test "people of nearly the same height share a line, which fits them all" {
  wearers = [137, 140, 143].map(height => {
    var wearer = lacking([:torso])
    wearer.sizes.torso = height
    wearer
  })

  expect asks(wearers) == ["3 from 2 coat 140-155 warmth 5, 1 coat 143-161 warmth 5"]
}

test "donating what the first groups ask for finishes their outfits" (
  seed: u64,
  gives_largest: Bool,
) {
  set_time_limit(120s)
  (requests, stock) = samples.random_drive(seed, 12, 30, ages: 3)
  (waiting, left) = planner.assemble(requests, stock).plan.leaves(requests, stock)

  var with_gifts = copy left, promised = 0, next_id = 1_000
  for group in wanted(waiting, left).groups {
    expect group.items_per_outfit >= 1
    expect group.items.sum(line => line.quantity) == group.outfits * group.items_per_outfit
    for line in group.items {
      for _ in 0..line.quantity {
        size = if gives_largest { line.max_size } else { line.min_size }
        with_gifts[next_id] = garment(line.kind, size, line.min_warmth)
        next_id += 1
      }
    }

    promised += group.outfits
    expect planner.assemble(waiting, with_gifts).plan.outfits.size >= promised
  }

  expect promised == waiting.size
}

// Returns the stock that each way to keep a part warm would take, if donors gave so many garments.
fn ways_with_gifts(request: Request, part: Part, stock: Stock, gifts: Int) -> List<List<Int>> {
  if gifts == 0 { return ways_to_dress(request, part, stock) }
  if gifts == 2 { return [[]] }
  wearer = request.wearer
  var ways = Set<List<Int>>()
  for kind in Kind.all.filter(kind => kind.part == part) {
    for size in wearer.need(part).size..=wearer.need(part).largest {
      given = Wearer { ..wearer, owns: wearer.owns + [garment(kind, size, 5)] }
      ways.extend(ways_to_dress(Request { ..request, wearer: given }, part, stock))
    }
  }

  ways.keys()
}

fn fewest_gifts(request: Request, part: Part, stock: Stock) -> Int {
  [0, 1].count(gifts => ways_with_gifts(request, part, stock, gifts).is_empty())
}

// Returns the fewest items that would finish an outfit, and the most outfits that so few each
// would.
fn nearest_by_trying_everything(waiting: [Request], stock: Stock) -> (Int, Int)? {
  lacks = waiting.map(request => Part.all.sum(part => fewest_gifts(request, part, stock)))
  fewest = try lacks.min()
  var teams: List<List<Request>> = [[]]
  for at, request in waiting {
    if lacks[at] > fewest { continue }
    teams += teams.map(team => team + [request]).filter(team => Part.all.all(part => {
      ways = team.map(one => ways_with_gifts(one, part, stock, fewest_gifts(one, part, stock)))
      can_dress_all(ways, [])
    }))
  }

  (fewest, try teams.map(team => team.size).max())
}

// Returns what a round leaves of a small drive that has none of one kind of outerwear.
fn short_drive(seed: Int) -> (List<Request>, Stock) {
  (requests, donated) = samples.random_drive(u64(seed), 6, 15 + seed % 19, ages: 2)
  var stock = copy donated
  stock.retain((_, each) => each.kind != Kind.all.filter(kind => kind.is_outerwear)[seed % 5])
  planner.assemble(requests, stock).plan.leaves(requests, stock)
}

test "a thousand small drives each get as good a first group as trying everything does" {
  set_time_limit(8m)
  for seed in 0..1_000 {
    (waiting, stock) = short_drive(seed)
    first =
      wanted(waiting, stock).groups.first().map(group => (group.items_per_outfit, group.outfits))
    expect (seed, first) == (seed, nearest_by_trying_everything(waiting, stock))
  }
}

test "small drives with returns each get as good a first group as trying everything does" {
  set_time_limit(5m)
  for seed in 0..300 {
    (requests, donated) = samples.drive_with_returns(u64(seed), 5, 10 + seed % 10)
    (waiting, stock) = planner.assemble(requests, donated).plan.leaves(requests, donated)
    first =
      wanted(waiting, stock).groups.first().map(group => (group.items_per_outfit, group.outfits))
    expect (seed, first) == (seed, nearest_by_trying_everything(waiting, stock))
  }
}

// Whether the stock could stand in for one of the wishes, without anyone else lacking more.
fn asks_too_much(waiting: [Request], stock: Stock) -> Bool {
  prospects = propose(waiting, stock)
  for at, part in Part.all {
    gifts = prospects.map(prospect => prospect.sketches[at].wishes().size)
    for denied in 0..waiting.size {
      if gifts[denied] == 0 { continue }
      ways = List.filled_by(waiting.size, person => {
        fewer = if person == denied { 1 } else { 0 }
        ways_with_gifts(waiting[person], part, stock, gifts[person] - fewer)
      })

      if can_dress_all(ways, []) { return true }
    }
  }

  false
}

test "if no donation needs a second layer, nothing is asked for that the stock could stand in for" {
  set_time_limit(120s)
  for seed in 0..1_000 {
    (requests, donated) = samples.random_drive(u64(seed), 6, 15 + seed % 19, ages: 2)
    waiting = requests_of(requests.map(one => Wearer { sizes: one.wearer.sizes }))
    outerwear = donated.values().filter(each => each.kind.is_outerwear and each.kind != :boots)
    stock = stock_of(outerwear.map(each => garment(each.kind, each.size, 5)))
    expect (seed, asks_too_much(waiting, stock)) == (seed, false)
  }
}

// A rack's search can miss a way to share out layers (see `find_choice` in dressing.stet).
test "with layers, few appeals ask for something that the stock could stand in for" {
  set_time_limit(8m)
  drives = List.filled_by(1_000, seed => short_drive(seed))
  expect drives.count(((waiting, stock)) => asks_too_much(waiting, stock)) <= 14
}

// Each person leaves out the room for a part, or gives up to four sizes of it. Returns what the
// program reads from that request, and the sizes that should fit each part.
fn random_person(edit rng: random.Rng) -> (Wearer, Map<Part, (Int, Int)>) {
  var sizes = List<Text>(), warmths = List<Text>(), rooms = List<Text>()
  var fitting = Map<Part, (Int, Int)>()
  for at, part in Part.all {
    size = part.smallest + rng.below(3 * part.step)
    var room = [4, 18, 12, 2, 2][at]
    if rng.chance(0.5) {
      room = rng.below(4 * part.step + 1)
      rooms.push("\"{part.name}\":{room}")
    }

    sizes.push("\"{part.name}\":{size}")
    warmths.push("\"{part.name}\":{4 + rng.below(3)}")
    fitting[part] = (size, size + room)
  }

  var wearer = json.decode<Wearer>("""
    \{"sizes":\{{sizes.join(",")}},"warmth":\{{warmths.join(",")}},"extra_room":\{{rooms.join(",")}}}
    """)
  for _ in 0..rng.below(6) { wearer.owns.push(random_garment(edit rng)) }
  (wearer, fitting)
}

fn random_garment(edit rng: random.Rng) -> Garment {
  kind = Kind.all[rng.below(Kind.all.size)]
  garment(kind, kind.part.smallest + rng.below(8 * kind.part.step), 1 + rng.below(5))
}

// Tries every way to give each garment to a different person, whom all of its sizes fit.
fn can_share_out(asked: [Line], fitting: [(Int, Int)]) -> Bool {
  line = asked.first() else return true
  for at, (smallest, largest) in fitting {
    if smallest <= line.min_size <= line.max_size <= largest
        and can_share_out(asked[1..], fitting[..at] + fitting[at + 1..]) {
      return true
    }
  }

  false
}

test "each garment that's asked for has a person of its own, whom any size on its line fits" (
  seed: u64,
) {
  var rng = random.new(seed), people = List<(Wearer, Map<Part, (Int, Int)>)>()
  var garments = List<Garment>()
  for _ in 0..=rng.below(7) { people.push(random_person(edit rng)) }
  for _ in 0..rng.below(40) { garments.push(random_garment(edit rng)) }

  asked = wanted(requests_of(people.map(((wearer, _)) => wearer)), stock_of(garments)).groups
    .flat_map(group => group.items)
    .flat_map(line => List.filled(line.quantity, line))
  for kind in Kind.all {
    expect can_share_out(
      asked.filter(line => line.kind == kind),
      people.map(((_, fitting)) => fitting[kind.part]),
    )
  }
}

// `wanted` panics if its forecast fails the check.
test "any people and any stock get an appeal that counts each person once" (
  wearers: List<Wearer>,
  garments: List<Garment>,
) {
  found = wanted(requests_of(wearers), stock_of(garments)).groups
  expect found.sum(group => group.outfits) == wearers.size
}
