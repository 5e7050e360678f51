// What becomes of an outfit after its round. It's packed, and then either unpacked or delivered. A
// delivery can be undone, or its garments can come back.
import error
import json { Json }
import sql
import server/db { Tx }
import server/http
import server/verbs { Verbs }
import ./access { Caseworker, Outfits, Volunteer }
import ./donations { Listed }
import ./packing
import ./plan
import ./requests { View, show_request }

pub fn add_routes(edit router: http.Router<Text>) {
  router.change("POST /outfits/:id/packed", mark_packed)
  router.change("POST /outfits/:id/unpacked", mark_unpacked)
  router.change("POST /requests/:id/delivered", mark_delivered)
  router.change("POST /requests/:id/undelivered", mark_undelivered)
  router.change("POST /requests/:id/returns", take_back)
  router.change("POST /donations/:id/restocked", restock_donation)
}

// Ends the request's outfit, if it has one, even though that's packed or delivered.
//
// The database refuses to delete a packed outfit, which keeps every other route from ending one
// (`packed_outfit_is_final`). So this first undoes the packing, and the delivery that depends on
// it. The rows in `delivery` stay, so the person keeps what they were given.
fn end_outfit(edit tx: Tx, outfits: sql.Writable<Outfits, sql.Everyone>, request_id: Int) {
  tx.execute("""
    update {outfits} set is_packed = false, is_delivered = false
    where request_id = {request_id} and is_packed
    """)
  tx.execute("delete from {outfits} where request_id = {request_id}")
}

// ## Packing

fn mark_packed(volunteer: Volunteer, edit tx: Tx, id: Int) {
  tx.must_change("update {volunteer.outfits()} set is_packed = true where id = {id}")
}

// The items go back into stock, and the request waits again.
fn mark_unpacked(volunteer: Volunteer, edit tx: Tx, id: Int) {
  outfit = packing.find(volunteer, edit tx, id)
  if not outfit.is_packed { fail error.conflict("That outfit isn't packed.") }
  if outfit.is_delivered { fail error.conflict("That outfit has been delivered.") }
  end_outfit(edit tx, volunteer.outfits(), outfit.request_id)
}

// ## Delivery

fn mark_delivered(caseworker: Caseworker, edit tx: Tx, id: Int) {
  match show_request(caseworker, edit tx, id).status {
    :waiting | :assembled => fail error.conflict("That request has no packed outfit.")
    :delivered => {}
    :packed => {
      tx.must_change(
        "update {caseworker.outfits()} set is_delivered = true where request_id = {id}"
      )
      tx.execute("""
        insert into {caseworker.deliveries()} (donation_id, request_id)
        select donation_id, request_id
        from {caseworker.outfit_items()} join {caseworker.outfits()} on outfit.id = outfit_id
        where request_id = {id}
        """)
    }
  }
}

// This is for a delivery that was recorded by mistake. The outfit is packed again, and its items
// were never the person's, so they don't count as returned.
fn mark_undelivered(caseworker: Caseworker, edit tx: Tx, id: Int) {
  match show_request(caseworker, edit tx, id).status {
    :waiting | :assembled => fail error.conflict("That request has no delivered outfit.")
    :packed => {}
    :delivered => {
      tx.must_change(
        "update {caseworker.outfits()} set is_delivered = false where request_id = {id}"
      )
      tx.execute("""
        delete from {caseworker.deliveries()}
        where request_id = {id} and donation_id in (
          select outfit_item.donation_id
          from {caseworker.outfit_items()} join {caseworker.outfits()} on outfit.id = outfit_item.outfit_id
          where outfit.request_id = {id})
        """)
    }
  }
}

// ## Garments that come back

data Return is Json { restock: List<Int> = [], discard: List<Int> = [] }

// Any outfit that the request has may rely on these garments, so it ends, and the request waits.
fn take_back(caseworker: Caseworker, edit tx: Tx, id: Int, sent: Return) -> View {
  request = show_request(caseworker, edit tx, id)
  ids = sent.restock + sent.discard
  if ids.is_empty() or plan.has_repeats(ids) {
    fail error.bad_request("A return needs at least one donation's id, and none twice.")
  }

  if request.status == :packed { fail error.conflict("Deliver or unpack that outfit first.") }
  if not ids.all(given => request.received.any(kept => kept.donation_id == given)) {
    fail error.conflict("Only a garment in `received` can be returned.")
  }

  end_outfit(edit tx, caseworker.outfits(), id)
  tx.must_change("""
    update {caseworker.deliveries()} set is_returned = true
    where request_id = {id} and donation_id = any({ids})
    """)
  tx.execute("delete from {caseworker.delivered_donations()} where id = any({sent.discard})")
  show_request(caseworker, edit tx, id)
}

// This is for a delivered garment that comes back after its request was withdrawn. Until then, its
// caseworker takes it back by a return.
fn restock_donation(volunteer: Volunteer, edit tx: Tx, id: Int) -> Listed {
  tx.execute(
    "update {volunteer.withdrawn_deliveries()} set is_returned = true where donation_id = {id}"
  )
  donation = donations.find(volunteer, edit tx, id)
  if not donation.is_in_stock {
    fail error.conflict("That garment is in an outfit, or its request hasn't been withdrawn.")
  }

  donations.listed(donation)
}
