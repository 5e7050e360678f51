// Volunteers record the donations that they've sorted.
import error
import format { Flat }
import json { Json }
import server/db { Page, Tx }
import server/http { Created }
import server/owned
import server/verbs { Verbs }
import ./access { PlacedDonation, Volunteer }
import ./clothing { Garment, Kind }

pub fn add_routes(edit router: http.Router<Text>) {
  router.change("POST /donations", add_donations)
  router.read("GET /donations", list_donations)
  router.change("DELETE /donations/:id", remove_donation)
}

type Quantity = Int where 1 <= it <= 1_000

data Pile is Json { garment: Flat<Garment>, quantity: Quantity = 1 }
data Added is Json { ids: List<Int> }

// Each garment gets its own id, for the volunteer to write on its tag.
fn add_donations(volunteer: Volunteer, edit tx: Tx, pile: Pile) -> Created<Added> {
  Garment { kind, size, warmth } = pile.garment.value
  ids = tx.execute_all<Int>("""
    insert into {volunteer.donations()} (kind, size, warmth)
    select {kind}, {size}, {warmth} from generate_series(1, {pile.quantity}::int)
    returning id
    """)
  Created(Added { ids })
}

pub data Listed is Json { id: Int, garment: Flat<Garment>, outfit_id: Int??, is_delivered: Bool }

// A garment in stock has no `outfit_id`. A delivered one's is null once its outfit has ended.
pub fn listed(donation: PlacedDonation) -> Listed {
  Listed {
    id: donation.id,
    garment: Flat { value: donation.garment },
    outfit_id: if donation.is_in_stock { none } else { some(donation.outfit_id) },
    is_delivered: donation.is_delivered,
  }
}

pub fn find(volunteer: Volunteer, edit tx: Tx, id: Int) -> PlacedDonation {
  error.found(tx.find<PlacedDonation>(volunteer.placed_donations(), id))
}

data Filter is http.Query { kind: Kind? = none, in_stock: Bool? = none }

fn list_donations(volunteer: Volunteer, filter: Filter, paging: owned.Wanted<500>) -> Page<Listed> {
  var rows = volunteer.placed_donations()
  if filter.in_stock is some(in_stock) { rows = rows.where("is_in_stock = {in_stock}") }
  if filter.kind is some(kind) { rows = rows.where("kind = {kind}") }
  page = db.page<PlacedDonation>(rows, "id", paging.page())
  Page { items: page.items.map(listed), next: page.next }
}

// This is for a garment that's damaged or lost. If it's in an outfit, the rest of that goes back
// into stock, and the request waits again. Rules in database.stet refuse one that's packed or
// delivered with 409.
fn remove_donation(volunteer: Volunteer, edit tx: Tx, id: Int) {
  tx.execute("""
    delete from {volunteer.outfits()} where id in (
      select outfit_item.outfit_id from {volunteer.outfit_items()} where donation_id = {id})
    """)
  tx.must_change("delete from {volunteer.donations()} where id = {id}")
}
