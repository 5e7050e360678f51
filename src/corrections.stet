// Volunteers correct a donation that was wrongly sorted. It keeps its id, and so its tag.
import error
import format { Flat }
import json { AsText }
import server/db { Tx }
import server/http
import server/row
import server/verbs { Verbs }
import ./access { NamelessRequest, PlacedDonation, Volunteer }
import ./clothing { Garment }
import ./donations { Listed }
import ./packing
import ./plan { Outfit }
import ./refit

pub fn add_routes(edit router: http.Router<Text>) { router.change("PUT /donations/:id", correct) }

// What a correction does to the donation's outfit.
type Effect =
  | no_outfit
  | refitted(outfit_id: Int, outfit: Outfit)  // It keeps its id and its items.
  | spoiled(outfit_id: Int)  // Its items go back into stock, and its request waits again.

fn correct(volunteer: Volunteer, edit tx: Tx, id: Int, garment: Garment) -> Listed {
  donation = donations.find(volunteer, edit tx, id)
  if donation.garment == garment { return donations.listed(donation) }

  effect = effect_of(volunteer, edit tx, donation, garment)
  match effect {
    :no_outfit => {}
    :refitted(outfit_id, outfit) => save_layers(volunteer, edit tx, outfit_id, outfit)
    :spoiled(outfit_id) =>
      tx.must_change("delete from {volunteer.outfits()} where id = {outfit_id}")
  }

  tx.must_change("""
    update {volunteer.donations()}
    set kind = {garment.kind}, size = {garment.size}, warmth = {garment.warmth} where id = {id}
    """)
  Listed {
    id,
    garment: Flat { value: garment },
    outfit_id: if effect is :refitted(outfit_id, _) { some(outfit_id) } else { none },
    is_delivered: false,
  }
}

// This only reads. It fails if the donation can no longer be corrected.
fn effect_of(
  volunteer: Volunteer,
  edit tx: Tx,
  donation: PlacedDonation,
  corrected: Garment,
) -> Effect {
  if donation.is_delivered { fail error.conflict("That garment has been delivered.") }
  outfit_id = donation.outfit_id else return :no_outfit
  list = packing.show_outfit(volunteer, edit tx, outfit_id)
  if list.is_packed { fail error.conflict("That outfit has already been packed.") }

  request =
    row.required(tx.find<NamelessRequest>(volunteer.nameless_requests(), list.request_id)).request()
  items = Map.of(list.items, item => (item.donation_id, item.garment()))
  outfit = refit.after_correction(request, items, list.worn_with, donation.id, corrected)
    else return :spoiled(outfit_id)
  :refitted(outfit_id, outfit)
}

// Records which items are worn underneath, and with which of the person's own garments.
fn save_layers(volunteer: Volunteer, edit tx: Tx, id: Int, outfit: Outfit) {
  worn_under = outfit.layers.filter_map(layers => layers.under?.donation_id)
  tx.must_change(
    "update {volunteer.outfits()} set worn_with = {AsText(outfit.own_garments())} where id = {id}"
  )
  tx.must_change("""
    update {volunteer.items_to_layer()} set is_worn_under = (donation_id = any({worn_under}))
    where outfit_id = {id}
    """)
}
