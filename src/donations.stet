// Volunteers record the donations that they've sorted.
import format { Flat }
import json { Json }
import sql { Row }
import server/db { Page, Tx }
import server/http { Created }
import server/owned
import server/verbs { Verbs }
import ./access { Volunteer }
import ./clothing { Garment, Kind, Warmth }

pub fn add_routes(edit router: http.Router<Text>) {
  router.change("POST /donations", add_donations)
  router.read("GET /donations", list_donations)
  router.change("DELETE /donations/:id", remove_donation)
}

type Quantity = Int where 1 <= it <= 1_000

data Pile is Json { garment: Flat<Garment>, quantity: Quantity = 1 }
data Added is Json { ids: List<Int> }

// Each garment gets its own id, for the volunteer to write on its tag.
fn add_donations(volunteer: Volunteer, edit tx: Tx, pile: Pile) -> Created<Added> {
  Garment { kind, size, warmth } = pile.garment.value
  ids = tx.execute_all<Int>("""
    insert into {volunteer.donations()} (kind, size, warmth)
    select {kind}, {size}, {warmth} from generate_series(1, {pile.quantity}::int)
    returning id
    """)
  Created(Added { ids })
}

data Listed is Json, Row { id: Int, kind: Kind, size: Int, warmth: Warmth, outfit_id: Int? }
data Filter is http.Query { kind: Kind? = none, in_stock: Bool? = none }

fn list_donations(volunteer: Volunteer, filter: Filter, paging: owned.Wanted<500>) -> Page<Listed> {
  var rows: sql.Rows<Listed> = """
    select id, kind, size, warmth, outfit_id
    from {volunteer.donations()} left join {volunteer.outfit_items()} on donation_id = donation.id
    """
  if filter.in_stock is some(in_stock) { rows = rows.where("(outfit_id is null) = {in_stock}") }
  if filter.kind is some(kind) { rows = rows.where("kind = {kind}") }
  db.page<Listed>(rows, "id", paging.page())
}

// This is for a garment that's damaged, lost or wrongly sorted. If it's in an outfit, the rest of
// that goes back into stock, and the request waits again.
fn remove_donation(volunteer: Volunteer, edit tx: Tx, id: Int) {
  tx.execute("""
    delete from {volunteer.outfits()} where id in (
      select outfit_item.outfit_id from {volunteer.outfit_items()} where donation_id = {id})
    """)
  tx.must_change("delete from {volunteer.donations()} where id = {id}")
}
