import ./samples { child, full_set, garment, requests_of, stock_of }

// Wears each donation as a single layer.
fn outfit_of(stock: Stock, request_id: Int = 1) -> Outfit {
  Outfit {
    request: Request { id: request_id, wearer: child() },
    layers: stock.map((id, each) => Layers {
      outer: Piece { garment: each, donation_id: id },
      under: none,
    }),
  }
}

// Checks the outfits against the requests that they say they're for.
fn accepts(outfits: [Outfit], stock: Stock) -> Bool {
  Plan.checked(outfits, outfits.map(outfit => outfit.request), stock) is not none
}

fn passes(garments: [Garment]) -> Bool {
  stock = stock_of(garments)
  accepts([outfit_of(stock)], stock)
}

expect passes(full_set())

test "a second warm coat doesn't make up for anything that's missing" {
  var garments = full_set()
  garments[each(0, 2, 3, 4)] = garment(:coat, 152, 5)
  expect not passes(garments)
}

test "one garment that's too small, too light or missing spoils an outfit" {
  var garments = full_set()
  at = each(0..5)
  match each(0..3) {
    0 => garments[at].size -= 1
    1 => garments[at].warmth -= 1
    else => _ = garments.remove(at)
  }

  expect not passes(garments)
}

test "boots with too much room are refused" {
  var garments = full_set()
  garments[4].size = 37
  expect not passes(garments)
}

test "two outfits can't share donations" {
  stock = stock_of(full_set())
  expect not accepts([outfit_of(stock, 1), outfit_of(stock, 2)], stock)
}

test "a piece has to be in stock as it's described, or else owned or received" {
  stock = stock_of(full_set())
  var outfit = outfit_of(stock)
  expect not accepts([outfit], stock_of(full_set().reversed()))

  outfit.layers[0].outer.donation_id = none
  expect not accepts([outfit], stock)
  if each(true, false) {
    outfit.request.wearer.owns = [full_set()[0]]
  } else {
    outfit.request.received = [full_set()[0]]
  }

  expect accepts([outfit], stock)
}

test "an outfit can't have a donation that its person returned, but may have one just like it" {
  stock = stock_of(full_set())
  var outfit = outfit_of(stock)
  outfit.request.returned = [each(1..=6)]
  expect accepts([outfit], stock_of(full_set() + full_set())) == (outfit.request.returned == [6])
}

test "an outfit has to be for a waiting request, with that person's own measurements" {
  stock = stock_of(full_set())
  var taller = child()
  taller.sizes.torso += 1
  expect Plan.checked([outfit_of(stock, 2)], requests_of([taller, child()]), stock) is not none
  expect Plan.checked([outfit_of(stock, each(1, 3))], requests_of([taller, child()]), stock) is none
}

test "an outfit is kept only while its request and its donations are as they were" {
  (requests, stock) = (requests_of([child()]), stock_of(full_set()))
  checked = Plan.checked([outfit_of(stock)], requests, stock) else panic("the plan is valid")
  more = checked.narrowed_to(requests_of([child(), child()]), stock_of(full_set() + full_set()))
  expect more.outfits == checked.outfits
  expect checked.narrowed_to([], stock).outfits.is_empty()
  expect checked.narrowed_to(requests_of([child(full_set())]), stock).outfits.is_empty()
  expect checked.narrowed_to(requests, stock_of(full_set()[..4])).outfits.is_empty()
  expect checked.narrowed_to(requests, stock_of(full_set().reversed())).outfits.is_empty()
}
