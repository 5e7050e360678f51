import ./clothing { Warmth, kind_for }
import ./samples { child, full_set, garment, lacking, stock_of }
import ./wearer { ExtraRoom }

// Returns what's worn on the torso, outermost first.
fn torso_of(items: [Garment], owns: [Garment] = [], worn_with: [Garment] = []) -> List<Garment>? {
  request = Request { id: 1, wearer: lacking([:torso], owns) }
  outfit = try outfit_of(request, stock_of(items), worn_with)
  outfit.layers[Int(Part.torso)].pieces().map(piece => piece.garment)
}

const coat = garment(:coat, 146, 3)
const warm_coat = garment(:coat, 146, 5)
const sweater = garment(:sweater, 140, 2)
const warm_sweater = garment(:sweater, 140, 4)

test "a part keeps the own garment that it was worn with, while that will do" {
  expect torso_of([coat], [sweater, warm_sweater], [warm_sweater]) == [coat, warm_sweater]
  expect torso_of([warm_coat], [sweater], [sweater]) == [warm_coat, sweater]
  expect torso_of([warm_coat], [sweater]) == [warm_coat]
}

test "an own garment that won't do is changed for another, or left off" {
  (thin_coat, large_sweater) = (garment(:coat, 146, 1), garment(:sweater, 152, 2))
  expect torso_of([thin_coat], [sweater, warm_sweater], [sweater]) == [thin_coat, warm_sweater]
  expect torso_of([warm_coat], [sweater, large_sweater], [large_sweater]) == [warm_coat]
}

test "an item that isn't needed still has to fit, as one of at most two layers" {
  expect torso_of([warm_coat, garment(:socks, 34, 1)]) == [warm_coat]
  expect torso_of([warm_coat, garment(:socks, 33, 1)]) is none
  expect torso_of([warm_coat, sweater, sweater]) is none
}

// A garment for the torso, from a size too small for `child()` to a size too large.
type SizesUp = Int where -1 <= it <= 4
data Top { is_coat: Bool, sizes_up: SizesUp, warmth: Warmth }

fn Top.garment(self) -> Garment {
  garment(kind_for(:torso, @is_coat), 140 + 6 * @sizes_up, @warmth)
}

fn Top.fits(self) -> Bool { 0 <= @sizes_up <= 3 }

fn are_enough(a: Top, b: Top) -> Bool {
  a.fits() and b.fits() and a.warmth + b.warmth >= 5 and [(a, b), (b, a)].any(((outer, under)) => {
    outer.is_coat and outer.sizes_up >= under.sizes_up + if under.is_coat { 1 } else { 0 }
  })
}

test "an outfit is found whenever its items can be worn" (item: Top, second: Top?, owns: [Top; 3]) {
  can_be_worn = match second {
    some(other) => are_enough(item, other)
    none =>
      (item.is_coat and item.fits() and item.warmth == 5) or owns.any(own => are_enough(item, own))
  }

  items = [some(item), second].filter_map(top => top.map(each => each.garment()))
  own = owns.map(top => top.garment())
  expect (torso_of(items, own, own[..each(0, 1)]) is not none) == can_be_worn
}

test "only a part that's already over its limit gets more room" {
  expect with_room_for(child(), full_set()) == child()
  expect with_room_for(child(), [garment(:coat, 182, 5), garment(:boots, 40, 5)]).extra_room
    == ExtraRoom { torso: 42 }
}
