// Generated actions on the whole server. After each, the packing lists are judged against what was
// sent, by rules that are written out here and share no code with the program's.
import json { Json }
import keys
import server/scenarios { anonymous }
import ./clothing { Garment, Kind, Part, Warmth, kind_for }
import ./samples { child, garment }
import ./scenes {
  admin, deliver, old_copy_saves, pack, refusal_of, request_body, restock, run_round,
  run_round_during, send_back, submit, test_keys, undo_delivery, unpack, with_server,
}
import ./wearer { Sizes, Wearer }

with scenarios
with Keys, keys.KeyChecks = test_keys()

// A baby's and a child's clothes never fit each other, so an outfit for the wrong request shows.
type Age = baby | older
type Torso = one_coat | coat_and_sweater | two_coats | light_coat
type Fate = restock | discard
type SizesUp = Int where -1 <= it <= 3
type Mistake = warmth(Warmth) | size(SizesUp) | kind
data Person { age: Age, owns_sweater: Bool }

type Action =
  | submit(Person)
  | correct_request(u8, Person)
  | withdraw(u8)
  | donate(Age, Torso)
  | correct_donation(u8, Mistake)
  | remove(u8)
  | pack(u8)
  | unpack(u8)
  | deliver(u8)
  | undo_delivery(u8)
  | take_back(u8, Fate)
  | restock(u8)
  | round

type Actions = List<Action> where it.size <= 12

fn Person.wearer(self) -> Wearer {
  var wearer = child()
  if @age == :baby {
    wearer.sizes = Sizes { head: 44, torso: 68, legs: 68, hands: 1, feet: 18 }
  }

  if @owns_sweater { wearer.owns.push(garment(:sweater, wearer.sizes.torso, 2)) }
  wearer
}

fn clothes_for(age: Age, torso: Torso) -> List<Garment> {
  sizes = Person { age, owns_sweater: false }.wearer().sizes
  layers: List<Garment> = match torso {
    :one_coat => [garment(:coat, sizes.torso, 5)]
    :coat_and_sweater => [garment(:coat, sizes.torso, 2), garment(:sweater, sizes.torso, 3)]
    :two_coats => [garment(:coat, sizes.torso, 2), garment(:coat, sizes.torso + 6, 3)]
    :light_coat => [garment(:coat, sizes.torso, 3)]
  }

  layers + [
    garment(:hat, sizes.head, 3),
    garment(:trousers, sizes.legs, 3),
    garment(:mittens, sizes.hands, 3),
    garment(:boots, sizes.feet, 4),
  ]
}

data Item is Json { donation_id: Int, kind: Kind, size: Int, warmth: Int, is_worn_under: Bool }

data Listed is Json {
  id: Int,
  request_id: Int,
  is_packed: Bool,
  is_delivered: Bool,
  items: List<Item>,
  worn_with: List<Garment>,
}

fn Listed.has(self, donation_id: Int) -> Bool {
  @items.any(item => item.donation_id == donation_id)
}

data Donation is Json { id: Int, kind: Kind, size: Int, warmth: Warmth }
data Kept is Json { donation_id: Int }
data ListedRequest is Json { id: Int, received: List<Kept> }

fn listed() -> List<Listed> {
  json.decode<List<Listed>>(admin().get("/outfits").json_at("items"))
}

// What the server has been told, and the outfits that it should have.
type Model {
  wearers: Map<Int, Wearer> = Map(),
  donations: Map<Int, Garment> = Map(),
  outfits: List<Listed> = [],
  keepers: Map<Int, Int> = Map(),  // The request that has each delivered donation.
  returns: List<(Int, Int)> = [],  // A request, and a donation that it returned.
}

fn Model.received(self, request_id: Int) -> List<Int> {
  @keepers.keys().filter(id => @keepers[id] == request_id).sorted()
}

fn pick(ids: [Int], drawn: u8) -> Int? {
  if ids.is_empty() { none } else { ids[drawn % ids.size] }
}

// Returns false if the outfit is packed, and so the change has to be refused.
fn Model.take_apart(edit self, is_affected: fn(Listed) -> Bool) -> Bool {
  if @outfits.any(outfit => outfit.is_packed and is_affected(outfit)) { return false }
  @outfits.retain(outfit => not is_affected(outfit))
  true
}

// ## Actions
// Each makes its call, checks the answer, and brings the model up to date.

// An action does nothing if there's no request, donation or outfit to pick for it.
fn Model.act(edit self, action: Action) {
  (requests, donations) = (@wearers.keys(), @donations.keys())
  positions = List.filled_by(@outfits.size, at => at)
  match action {
    :submit(person) => @submit(person.wearer())
    :correct_request(drawn, person) =>
      @correct_request(pick(requests, drawn) else return, person.wearer())
    :withdraw(drawn) => @withdraw(pick(requests, drawn) else return)
    :donate(age, torso) => @donate(clothes_for(age, torso))
    :correct_donation(drawn, mistake) =>
      @correct_donation(pick(donations, drawn) else return, mistake)
    :remove(drawn) => @remove(pick(donations, drawn) else return)
    :pack(drawn) => @pack(pick(positions, drawn) else return)
    :unpack(drawn) => @unpack(pick(positions, drawn) else return)
    :deliver(drawn) => @deliver(pick(positions, drawn) else return)
    :undo_delivery(drawn) => @undo_delivery(pick(positions, drawn) else return)
    :take_back(drawn, fate) => @take_back(pick(@keepers.keys(), drawn) else return, fate)
    :restock(drawn) => @restock(pick(donations, drawn) else return)
    :round => @round()
  }
}

fn Model.submit(edit self, wearer: Wearer) { @wearers[submit(admin(), wearer)] = wearer }

fn Model.correct_request(edit self, id: Int, wearer: Wearer) {
  is_allowed = @wearers[id] == wearer or @take_apart(outfit => outfit.request_id == id)
  expect admin().put("/requests/{id}", request_body(wearer)).status()
    == if is_allowed { 200 } else { 409 }
  if is_allowed { @wearers[id] = wearer }
}

fn Model.withdraw(edit self, id: Int) {
  is_allowed = @take_apart(outfit => outfit.request_id == id)
  expect admin().delete("/requests/{id}").status() == if is_allowed { 204 } else { 409 }
  if is_allowed { _ = @wearers.swap_remove(id) }
}

fn Model.donate(edit self, garments: [Garment]) {
  for given in garments {
    @donations[admin().post("/donations", json.encode(given)).int_at("ids.0")] = given
  }
}

fn Model.correct_donation(edit self, id: Int, mistake: Mistake) {
  was = @donations[id]
  (kind, size, warmth) = match mistake {
    :warmth(really) => (was.kind, was.size, really)
    :size(up) => (was.kind, was.size + up * was.kind.part.step, was.warmth)
    :kind => (kind_for(was.kind.part, not was.kind.is_outerwear), was.size, was.warmth)
  }

  body = json.object().put("kind", kind).put("size", size).put("warmth", warmth).finish()
  status = admin().put("/donations/{id}", body).status()
  holder = @outfits.find_where(outfit => outfit.has(id))
  is_final = @keepers.has(id) or (holder is some(found) and @outfits[found].is_packed)
  is_same = (kind, size, warmth) == (was.kind, was.size, was.warmth)
  expect status
    == if not kind.part.has_size(size) { 400 } else if is_final and not is_same { 409 } else { 200 }
  if status != 200 or is_same { return }

  @donations[id] = garment(kind, size, warmth)
  at = holder else return
  before = @outfits[at]
  ids = before.items.map(item => item.donation_id)
  if not @can_wear(before.request_id, ids.map(each => @donations[each])) {
    _ = @outfits.remove(at)
    return
  }

  // It may be worn in another way now, which `expect_suits` judges.
  after = listed()[at]
  expect after.id == before.id and after.items.map(item => item.donation_id) == ids
  @outfits[at] = Listed { ..before, items: after.items, worn_with: after.worn_with }
}

fn Model.remove(edit self, id: Int) {
  is_allowed = not @keepers.has(id) and @take_apart(outfit => outfit.has(id))
  expect admin().delete("/donations/{id}").status() == if is_allowed { 204 } else { 409 }
  if is_allowed { _ = @donations.swap_remove(id) }
}

fn Model.pack(edit self, at: Int) {
  expect pack(@outfits[at].id) == 204
  @outfits[at].is_packed = true
}

fn Model.unpack(edit self, at: Int) {
  outfit = @outfits[at]
  is_allowed = outfit.is_packed and not outfit.is_delivered
  expect unpack(outfit.id) == if is_allowed { 204 } else { 409 }
  if is_allowed { _ = @outfits.remove(at) }
}

fn Model.deliver(edit self, at: Int) {
  edit outfit = @outfits[at]
  expect deliver(outfit.request_id) == if outfit.is_packed { 204 } else { 409 }
  if not outfit.is_packed { return }
  outfit.is_delivered = true
  for item in outfit.items { @keepers[item.donation_id] = outfit.request_id }
}

fn Model.undo_delivery(edit self, at: Int) {
  edit outfit = @outfits[at]
  expect undo_delivery(outfit.request_id) == if outfit.is_packed { 204 } else { 409 }
  outfit.is_delivered = false
  for item in outfit.items { _ = @keepers.swap_remove(item.donation_id) }
}

fn Model.take_back(edit self, id: Int, fate: Fate) {
  keeper = @keepers[id]
  is_packed = @outfits.any(
    outfit => outfit.request_id == keeper and outfit.is_packed and not outfit.is_delivered
  )
  status = send_back(keeper, "\{\"{fate.name}\":[{id}]}").status()
  expect status == if not @wearers.has(keeper) { 404 } else if is_packed { 409 } else { 200 }
  if status != 200 { return }

  @outfits.retain(outfit => outfit.request_id != keeper)
  @returns.push((keeper, id))
  _ = @keepers.swap_remove(id)
  if fate == :discard { _ = @donations.swap_remove(id) }
}

fn Model.restock(edit self, id: Int) {
  is_allowed = not (@keepers.get(id) is some(keeper) and @wearers.has(keeper))
    and not @outfits.any(outfit => outfit.has(id))
  expect restock(id) == if is_allowed { 200 } else { 409 }
  if is_allowed { _ = @keepers.swap_remove(id) }
}

fn Model.round(edit self) {
  reply = run_round()
  added = copy listed()[@outfits.size..]
  expect added.size == reply.int_at("assembled") and added.all(outfit => not outfit.is_packed)
  @outfits += added
  expect reply.int_at("still_waiting") == @wearers.size - @outfits.size
  expect anonymous().get("/appeal").int_at("waiting") == @wearers.size - @outfits.size
}

// ## Judging the lists

fn from_the_skin_out(worn: [Garment]) -> List<Garment> {
  worn.sorted_by(layer => (layer.kind.is_outerwear, layer.size))
}

fn is_dressed(wearer: Wearer, part: Part, worn: [Garment]) -> Bool {
  (outerwear, base, size, step, room, warmth) = match part {
    :head => (Kind.hat, Kind.balaclava, wearer.sizes.head, 2, 4, 3)
    :torso => (Kind.coat, Kind.sweater, wearer.sizes.torso, 6, 18, 5)
    :legs => (Kind.trousers, Kind.leggings, wearer.sizes.legs, 6, 12, 3)
    :hands => (Kind.mittens, Kind.liners, wearer.sizes.hands, 1, 2, 3)
    :feet => (Kind.boots, Kind.socks, wearer.sizes.feet, 1, 2, 4)
  }

  var under = from_the_skin_out(worn)
  outer = under.pop() else return false
  outer.kind == outerwear
    and size <= outer.size <= size + room
    and under.size <= 1
    and under.all(layer => layer.kind == base or (layer.kind == outerwear and part != :feet))
    and under.all(
      layer => size <= layer.size <= outer.size - if layer.kind == base { 0 } else { step }
    )
    and worn.sum(layer => layer.warmth) >= warmth
}

fn on(part: Part, garments: [Garment]) -> List<Garment> {
  garments.filter(each => each.kind.part == part)
}

// Tries all of the items, with up to two of the person's own garments on each part.
fn Model.can_wear(self, request_id: Int, items: [Garment]) -> Bool {
  wearer = @wearers[request_id]
  own = wearer.owns + @received(request_id).map(id => @donations[id])
  Part.all.all(part => {
    (given, spares) = (on(part, items), on(part, own))
    is_dressed(wearer, part, given) or spares.any(first => {
      is_dressed(wearer, part, given + [first])
        or spares.any(second => is_dressed(wearer, part, given + [first, second]))
    })
  })
}

fn Model.expect_suits(self, outfit: Listed) {
  wearer = @wearers[outfit.request_id]
  kept = @received(outfit.request_id).map(id => @donations[id])
  expect outfit.worn_with.all(own => wearer.owns.has(own) or kept.has(own))
  for item in outfit.items {
    expect @donations[item.donation_id] == garment(item.kind, item.size, item.warmth)
    expect not @returns.has((outfit.request_id, item.donation_id))
    expect @keepers.get(item.donation_id)
      == if outfit.is_delivered { some(outfit.request_id) } else { none }
  }

  for part in Part.all {
    given = outfit.items.filter(item => item.kind.part == part)
    worn = given.map(item => @donations[item.donation_id]) + on(part, outfit.worn_with)
    expect is_dressed(wearer, part, worn)
    outer = from_the_skin_out(worn)[worn.size - 1]
    expect given.all(item => item.is_worn_under == (@donations[item.donation_id] != outer))
  }
}

fn Model.expect_matches_server(self) {
  expect listed() == @outfits
  for outfit in @outfits { @expect_suits(outfit) }
  given = @outfits.flat_map(outfit => outfit.items.map(item => item.donation_id))
  expect Set.of(given).size == given.size
  expect Set.of(@outfits.map(outfit => outfit.request_id)).size == @outfits.size

  stock = json.decode<List<Donation>>(admin().get("/donations?in_stock=true").json_at("items"))
  expect stock.map(each => each.id)
    == @donations.keys().filter(id => not given.has(id) and not @keepers.has(id)).sorted()
  expect stock.all(each => @donations[each.id] == garment(each.kind, each.size, each.warmth))
  for shown in json.decode<List<ListedRequest>>(admin().get("/requests").json_at("items")) {
    expect shown.received.map(kept => kept.donation_id) == @received(shown.id)
  }
}

// ## Tests

// The first outfit is delivered, and one of its garments comes back.
fn a_return(drawn: u8) -> List<Action> { [:pack(0), :deliver(0), :take_back(drawn, :restock)] }

fn arrivals(people: [Person], gifts: [(Age, Torso)]) -> List<Action> {
  people.map(person => Action.submit(person))
    + gifts.map(((age, torso)) => Action.donate(age, torso))
}

test "whatever is done, each packing list suits its own request, and no donation is on two" (
  people: [Person; 3],
  gifts: [(Age, Torso); 3],
  returned: u8?,
  actions: Actions,
) {
  set_time_limit(120s)
  with_server(() => {
    // A first round and a packed outfit give the generated actions something to disturb.
    var start = arrivals(people, gifts) + [Action.round, Action.pack(0)]
    if returned is some(drawn) { start += a_return(drawn) + [Action.round, Action.pack(0)] }

    var model = Model {}
    for action in start + actions + [Action.round] {
      model.act(action)
      model.expect_matches_server()
    }
  })
}

// Each of these is a few actions, so that a garment can change hands several times in one run.
type Twist = hand_over | mistake | come_back(u8) | leave(u8)

fn Twist.actions(self) -> List<Action> {
  match self {
    :hand_over => [:round, :pack(0), :deliver(0)]
    :mistake => [:round, :pack(0), :deliver(0), :undo_delivery(0), :unpack(0)]
    :come_back(drawn) => [:take_back(drawn, :restock)]
    :leave(drawn) =>
      [Action.withdraw(drawn)] + List.filled_by(5, at => Action.restock(drawn +% u8(at)))
  }
}

test "whatever is undone or restocked, nobody gets what's kept, or what they returned" (
  torsos: [Torso; 2],
  returned: u8,
  twists: [Twist; 6],
) {
  set_time_limit(120s)
  with_server(() => {
    people = List.filled(3, Person { age: :older, owns_sweater: false })
    start = arrivals(people, torsos.map(torso => (Age.older, torso))) + [Action.round]
    var model = Model {}
    for action in start + a_return(returned) { model.act(action) }
    for action in twists.flat_map(twist => twist.actions()) + [Action.round] {
      model.act(action)
      model.expect_matches_server()
    }
  })
}

// Each donation is offered to each waiting request, straight through the database.
test "whoever saves an outfit, it can have just what's in stock and its request hasn't returned" (
  people: [Person; 2],
  torso: Torso,
  returned: u8,
  actions: Actions,
) {
  set_time_limit(120s)
  with_server(() => {
    var model = Model {}
    start = arrivals(people, [(people[0].age, torso)]) + [Action.round] + a_return(returned)
    for action in start + actions { model.act(action) }

    given = model.outfits.flat_map(outfit => outfit.items.map(item => item.donation_id))
    for request_id, _ in model.wearers {
      if model.outfits.any(outfit => outfit.request_id == request_id) { continue }
      for id, _ in model.donations {
        is_in_stock = not given.has(id) and not model.keepers.has(id)
        expect old_copy_saves(request_id, [id])
          == (is_in_stock and not model.returns.has((request_id, id)))
        expect refusal_of(["delete from outfit where request_id = {request_id}"]) is none
      }
    }

    model.expect_matches_server()
  })
}

test "an outfit outlasts corrections to its donations for just as long as it can be worn" (
  person: Person,
  torso: Torso,
  mistakes: [(u8, Mistake); 5],
) {
  set_time_limit(120s)
  with_server(() => {
    var model = Model {}
    for action in arrivals([person], [(person.age, torso)]) { model.act(action) }
    for (drawn, mistake) in mistakes {
      model.act(:round)
      model.act(:correct_donation(drawn, mistake))
      model.expect_matches_server()
    }
  })
}

// Each person has clothes of their age. The first came before an earlier round, and the rest wait.
// So does the first, if they've returned something.
fn before_a_round(people: [Person; 4], torsos: [Torso; 4], returned: u8?) -> Model {
  gifts = List.filled_by(4, at => (people[at].age, torsos[at]))
  var model = Model {}
  for action in arrivals(people[..1], gifts[..1]) { model.act(action) }
  model.act(:round)
  for action in returned.map(drawn => a_return(drawn)) else [] { model.act(action) }
  for action in arrivals(people[1..], gifts[1..]) { model.act(action) }
  model
}

// What a round does if nothing happens while it runs.
data Undisturbed { outfits: List<Listed> = [], most_possible: Int = 0, wanted: Text = "" }

fn undisturbed_round(people: [Person; 4], torsos: [Torso; 4], returned: u8?) -> Undisturbed {
  var found = Undisturbed {}
  with_server(() => {
    earlier = before_a_round(people, torsos, returned).outfits.size
    found.most_possible = run_round().int_at("most_possible")
    found.outfits = copy listed()[earlier..]
    found.wanted = anonymous().get("/appeal").json_at("wanted")
  })

  found
}

fn without_ids(outfits: [Listed]) -> List<Listed> { outfits.map(each => Listed { ..each, id: 0 }) }

test "whatever is done during a round costs only the outfits that it touches" (
  people: [Person; 4],
  torsos: [Torso; 4],
  returned: u8?,
  actions: [Action; 8],
) {
  set_time_limit(120s)
  planned = undisturbed_round(people, torsos, returned)
  with_server(() => {
    began = before_a_round(people, torsos, returned)
    var model = copy began
    reply = run_round_during(() => {
      for action in actions.filter(action => action is not :round) { model.act(action) }
    })

    expect reply.status() == 201

    untouched = planned.outfits.filter(outfit => {
      model.wearers.get(outfit.request_id) == began.wearers[outfit.request_id]
        and model.received(outfit.request_id) == began.received(outfit.request_id)
        and outfit.items.all(
          item => model.donations.get(item.donation_id) == began.donations[item.donation_id]
        )
    })

    added = copy listed()[model.outfits.size..]
    expect without_ids(added) == without_ids(untouched)
    model.outfits += added
    model.expect_matches_server()

    dressed = (began.outfits + added).map(outfit => outfit.request_id)
    expect reply.int_at("assembled") == added.size
    expect reply.int_at("most_possible") == planned.most_possible
    expect reply.int_at("still_waiting")
      == began.wearers.count((id, _) => model.wearers.has(id) and not dressed.has(id))
    expect anonymous().get("/appeal").json_at("wanted") == planned.wanted
  })
}
