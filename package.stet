stet 55 sha384:26ddffcae810c9e652173bd82c143449b901fbec22662ef3d37be99e9c436ea6b13803723d2f2c6d0cbd96cded67af8a

// All that this program may access. If its code needs more, stet check says what to add.
limits src/main.stet
  may listen on ($HOST or 127.0.0.1):($PORT or 8080)
  may connect to $DATABASE_URL

  // One file says which rows a statement can reach. Plain SQL can reach any (stet doc POSTGRES).
  only src/access may use server/tables

  // One module's routes can reach the column of names, and each takes a Caseworker.
  only src/requests may use src/access.Caseworker.requests

  // Only a round adds items to an outfit, and it takes them from a plan that has been checked.
  only src/saving may use src/access.Coordinator.new_outfit_items
  only src/rounds may use src/saving.save_outfits
  nobody may use db.unchecked

  // Correcting a donation can change which of an outfit's items are worn underneath.
  only src/corrections may use src/access.Volunteer.items_to_layer
