// Packing lists. They name a request by its id alone, so that volunteers don't learn whose it is.
import error
import json { AsText, Json }
import sql { Row }
import server/db { Page, Tx }
import server/http
import server/owned
import server/verbs { Verbs }
import ./access { Caseworker, Donations, OutfitItems, Volunteer }
import ./clothing { Garment, Kind, Warmth }

pub fn add_routes(edit router: http.Router<Text>) {
  router.query("GET /outfits", list_outfits)
  router.query("GET /outfits/:id", show_outfit)
  router.query("GET /requests/:id/outfit", show_outfit_of_request)
}

pub data Item is Json, Row {
  donation_id: Int,
  kind: Kind,
  size: Int,
  warmth: Warmth,
  is_worn_under: Bool,
}

pub fn Item.garment(self) -> Garment { Garment { kind: @kind, size: @size, warmth: @warmth } }

pub data PackingList is Json {
  id: Int,
  request_id: Int,
  is_packed: Bool,
  is_delivered: Bool,
  items: List<Item>,
  worn_with: List<Garment>,  // The person's own garments that the outfit's warmth depends on.
}

pub data OutfitRow is Row {
  id: Int,
  request_id: Int,
  is_packed: Bool,
  is_delivered: Bool,
  worn_with: AsText<List<Garment>>,
}

data ItemRow is Row { outfit_id: Int, item: Item }

spec fn is_list_for(list: PackingList, outfit: OutfitRow, rows: [ItemRow]) -> Bool {
  list.id == outfit.id
    and list.request_id == outfit.request_id
    and list.is_packed == outfit.is_packed
    and list.is_delivered == outfit.is_delivered
    and list.worn_with == outfit.worn_with.value
    and every item: Item {
      list.items.count_of(item)
        == rows.count(row => row.outfit_id == outfit.id and row.item == item)
    }
}

fn packing_lists(
  edit tx: Tx,
  outfits: [OutfitRow],
  items: sql.Rows<OutfitItems>,
  donations: sql.Rows<Donations>,
) -> List<PackingList> {
  // Each list has all of the items that were read for its outfit, once each, and none of another's.
  claim if succeeds {
    result.size == outfits.size
      and last Tx.all<ItemRow> returned found
      and every at, list in result { is_list_for(list, outfits[at], found) }
  }

  ids = outfits.map(outfit => outfit.id)
  rows = tx.all<ItemRow>("""
    select outfit_id, donation_id, kind, size, warmth, is_worn_under
    from {items} join {donations} on donation.id = donation_id
    where outfit_id = any({ids}) order by donation_id
    """)
  outfits.map(outfit => list_for(outfit, rows))
}

fn list_for(outfit: OutfitRow, rows: [ItemRow]) -> PackingList {
  claim is_list_for(result, outfit, rows)

  PackingList {
    id: outfit.id,
    request_id: outfit.request_id,
    is_packed: outfit.is_packed,
    is_delivered: outfit.is_delivered,
    items: rows.filter(row => row.outfit_id == outfit.id).map(row => row.item),
    worn_with: outfit.worn_with.value,
  }
}

data Filter is http.Query { is_packed: Bool? = none, is_delivered: Bool? = none }

fn list_outfits(
  volunteer: Volunteer,
  edit tx: Tx,
  filter: Filter,
  paging: owned.Wanted<100>,
) -> Page<PackingList> {
  var rows = volunteer.outfits().read_only()
  if filter.is_packed is some(is_packed) { rows = rows.where("is_packed = {is_packed}") }
  if filter.is_delivered is some(is_delivered) {
    rows = rows.where("is_delivered = {is_delivered}")
  }

  page = tx.page<OutfitRow>(rows, "id", paging.page())
  items =
    packing_lists(edit tx, page.items, volunteer.outfit_items(), volunteer.donations().read_only())
  Page { items, next: page.next }
}

pub fn find(volunteer: Volunteer, edit tx: Tx, id: Int) -> OutfitRow {
  error.found(tx.find<OutfitRow>(volunteer.outfits(), id))
}

pub fn show_outfit(volunteer: Volunteer, edit tx: Tx, id: Int) -> PackingList {
  outfit = find(volunteer, edit tx, id)
  packing_lists(edit tx, [outfit], volunteer.outfit_items(), volunteer.donations().read_only())[0]
}

fn show_outfit_of_request(caseworker: Caseworker, edit tx: Tx, id: Int) -> PackingList {
  outfit =
    error.found(tx.one<OutfitRow>("select * from {caseworker.outfits()} where request_id = {id}"))
  packing_lists(edit tx, [outfit], caseworker.outfit_items(), caseworker.donations_in_outfits())[0]
}
