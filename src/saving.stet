// Writes a checked plan to the database. The claims are about the rows that are sent, since a proof
// can't see what a statement does.
import json { AsText }
import sql { Row }
import server/db { Tx }
import ./access { Coordinator, OutfitItems, Outfits }
import ./clothing { Garment }
import ./plan { Outfit, Plan }

data NewOutfit is Row { request_id: Int, worn_with: AsText<List<Garment>> }
data OutfitRow is Row { id: Int, request_id: Int }
data ItemRow is Row { donation_id: Int, outfit_id: Int, is_worn_under: Bool }

// Each outfit has one row, which names its request and the person's own garments that it relies on.
spec fn are_outfits_of(rows: [NewOutfit], outfits: [Outfit]) -> Bool {
  rows.size == outfits.size and every at, outfit in outfits {
    rows[at].request_id == outfit.request.id and every garment: Garment {
      rows[at].worn_with.value.has(garment) == plan.has_own(outfit, garment)
    }
  }
}

// The outfit has the row's donation, in the layer that the row says.
spec fn is_worn(row: ItemRow, outfit: Outfit) -> Bool {
  any layers in outfit.layers {
    row.donation_id
      == if row.is_worn_under { layers.under?.donation_id } else { layers.outer.donation_id }
  }
}

// There's a row for each donation in each outfit, and for nothing else. It goes under the id that
// the database gave to the outfit for that request.
spec fn are_items_of(rows: [ItemRow], outfits: [Outfit], added: [OutfitRow]) -> Bool {
  every row in rows {
    any outfit in outfits { is_worn(row, outfit) and belongs_to(row, outfit, added) }
  }
    and every outfit in outfits {
      every id: Int {
        if plan.has_donation(outfit, id) {
          any row in rows { row.donation_id == id and belongs_to(row, outfit, added) }
        }
      }
    }
}

spec fn belongs_to(row: ItemRow, outfit: Outfit, added: [OutfitRow]) -> Bool {
  any found in added {
    found.id == row.outfit_id and found.request_id == outfit.request.id
  }
}

pub fn save_outfits(coordinator: Coordinator, edit tx: Tx, checked: Plan) {
  claim before Tx.insert_all<Outfits, sql.Everyone, NewOutfit>(_, _, sent, _) {
    are_outfits_of(sent, checked.outfits)
  }

  claim before Tx.insert_all<OutfitItems, sql.Everyone, ItemRow>(_, _, sent, _) {
    last Tx.all<OutfitRow> returned added and are_items_of(sent, checked.outfits, added)
  }

  // Both kinds of row are written, and nothing else is.
  claim if succeeds {
    Tx.insert_all<Outfits, sql.Everyone, NewOutfit> returned _
      and Tx.insert_all<OutfitItems, sql.Everyone, ItemRow> returned _
  }

  claim Tx.insert_all.calls.size <= 2
  claim never uses db.Db.write except [Tx.insert_all]

  _ = tx.insert_all(coordinator.outfits(), outfit_rows(checked.outfits))
  request_ids = checked.outfits.map(outfit => outfit.request.id)
  added = tx.all<OutfitRow>(
    "select id, request_id from {coordinator.outfits()} where request_id = any({request_ids})"
  )
  _ = tx.insert_all(coordinator.new_outfit_items(), item_rows(checked.outfits, added))
}

fn outfit_rows(outfits: [Outfit]) -> List<NewOutfit> {
  claim are_outfits_of(result, outfits)

  outfits.map(outfit => {
    NewOutfit { request_id: outfit.request.id, worn_with: AsText(outfit.own_garments()) }
  })
}

fn item_rows(outfits: [Outfit], added: [OutfitRow]) -> List<ItemRow> {
  claim are_items_of(result, outfits, added)

  outfit_ids = Map.of(added, found => (found.request_id, found.id))
  outfits.flat_map(outfit => items_in(outfit, outfit_ids[outfit.request.id]))
}

fn items_in(outfit: Outfit, outfit_id: Int) -> List<ItemRow> {
  claim every row: ItemRow {
    result.has(row) == (row.outfit_id == outfit_id and is_worn(row, outfit))
  }

  claim every id: Int {
    if plan.has_donation(outfit, id) {
      any row in result { row.donation_id == id }
    }
  }

  var items = List<ItemRow>()
  for layers in outfit.layers {
    if layers.outer.donation_id is some(donation_id) {
      items.push(ItemRow { donation_id, outfit_id, is_worn_under: false })
    }

    if layers.under?.donation_id is some(donation_id) {
      items.push(ItemRow { donation_id, outfit_id, is_worn_under: true })
    }
  }

  items
}
