// Works out how an outfit's items can be worn, after one of them has been corrected.
import ./clothing { Garment, Part }
import ./plan { Layers, Outfit, Piece, Plan, Request }
import ./wearer { Need, Wearer }

// An outfit's own donations, by id. They're all that it may be made from, so the check in plan.stet
// is given them in place of the stock.
pub type Items = Map<Int, Garment>

// Returns how an outfit is worn once one of its items has other values, or none if it can't be.
pub fn after_correction(
  take request: Request,
  take items: Items,
  worn_with: [Garment],
  donation_id: Int,
  corrected: Garment,
) -> Outfit? {
  // The room has to come from the old values, or a correction could widen it.
  request.wearer = with_room_for(request.wearer, items.values() + worn_with)
  items[donation_id] = corrected
  outfit_of(request, items, worn_with)
}

// Returns an outfit of all the items, with any of the person's own garments, or none if there's no
// such outfit. A part keeps those that it was `worn_with`, if they'll still do.
fn outfit_of(request: Request, items: Items, worn_with: [Garment]) -> Outfit? {
  // It's whole, fitted and warm, by the same rules as a round's.
  claim if result is some(outfit) { plan.is_valid([outfit], [request], items) }

  // It neither loses an item nor gains one.
  claim if result is some(outfit) {
    every id: Int { plan.has_donation(outfit, id) == items.has(id) }
  }

  given = items.map((id, garment) => Piece { garment, donation_id: id })
  own = request.wearer.owns + request.received
  var outfit = Outfit { request, layers: [] }
  for part in Part.all {
    need = request.wearer.need(part)
    packed = given.filter(piece => piece.garment.kind.part == part)
    layers = layers_of(need, packed + own_pieces(worn_with, part), [])
      else layers_of(need, packed, own_pieces(own, part))
    outfit.layers.push(try layers)
  }

  ids = outfit.donation_ids()
  if Plan.checked([outfit], [request], items) is none or not items.all((id, _) => ids.has(id)) {
    panic("parts that each suit the person make a whole outfit")
  }

  outfit
}

fn own_pieces(garments: [Garment], part: Part) -> List<Piece> {
  garments
    .filter(garment => garment.kind.part == part)
    .map(garment => Piece { garment, donation_id: none })
}

// Returns a way to wear all that's `required`, with as few of the spares as possible.
fn layers_of(need: Need, required: [Piece], spares: [Piece]) -> Layers? {
  pieces = required + spares
  singles = pieces.map(outer => Layers { outer, under: none })
  pairs = pieces.flat_map(outer => pieces.map(under => Layers { outer, under }))
  (singles + pairs).first_where(layers => {
    need.is_met_by(layers.outer.garment, layers.under?.garment)
      and required.all(piece => layers.pieces().has(piece))
  })
}

// An outfit from when only the feet had a limit may exceed the others, and isn't taken apart for
// that. Returns the person with just enough room for what their outfit had.
fn with_room_for(take wearer: Wearer, worn: [Garment]) -> Wearer {
  claim result == Wearer { ..old wearer, extra_room: result.extra_room }
  claim result.extra_room.feet == (old wearer).extra_room.feet
  claim if every garment in worn { (old wearer).need(garment.kind.part).fits(garment) } {
    result == old wearer
  }

  sizes = wearer.sizes
  var room = wearer.extra_room
  for garment in worn {
    match garment.kind.part {
      :head => room.head = max(room.head, garment.size - sizes.head)
      :torso => room.torso = max(room.torso, garment.size - sizes.torso)
      :legs => room.legs = max(room.legs, garment.size - sizes.legs)
      :hands => room.hands = max(room.hands, garment.size - sizes.hands)
      :feet => {}
    }
  }

  Wearer { ..wearer, extra_room: room }
}
