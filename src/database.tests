// The rules that the database keeps by itself. No route should be able to break one, so these tests
// send plain statements.
import keys
import sql { Sql }
import server/scenarios
import ./samples { child, full_set }
import ./scenes {
  admin, deliver, donate, join, pack, refusal_of, run_round, submit, test_keys, with_server,
  with_upgrade_from,
}

with scenarios
with Keys, keys.KeyChecks = test_keys()

// Outfit 1 is packed, and has donations 1 to 5. Outfit 2 isn't, and has 6 to 10. Donation 11 is in
// stock, and request 3 is waiting.
fn with_two_outfits(scene: fn()) {
  with_server(() => {
    for _ in 0..2 {
      donate(full_set())
      _ = submit(admin(), child())
      expect run_round().int_at("assembled") == 1
    }

    donate(full_set()[..1])
    _ = submit(admin(), child())
    expect pack(1) == 204
    scene()
  })
}

test "the database refuses to take an item from an outfit, or to change who it's for" {
  with_two_outfits(() => {
    expect refusal_of(["delete from outfit_item where donation_id = 10"]) == 500
    expect refusal_of(["update outfit_item set outfit_id = 1 where donation_id = 10"]) == 500
    expect refusal_of(["update outfit_item set donation_id = 11 where donation_id = 10"]) == 500
    expect refusal_of(["update request set wearer = '1' where id = 2"]) == 500
    expect refusal_of(["update outfit set request_id = 3 where id = 2"]) == 500
  })
}

test "the database refuses to change what an outfit was packed with" {
  with_two_outfits(() => {
    expect refusal_of(["update donation set size = size - 1 where id = 5"]) == 500
    expect refusal_of(["update donation set warmth = 1 where id = 5"]) == 500
    expect refusal_of(["update donation set kind = 'socks' where id = 5"]) == 500
    expect refusal_of(["update outfit_item set is_worn_under = true where donation_id = 5"]) == 500
    expect refusal_of(["update outfit set worn_with = '[1]' where id = 1"]) == 500
  })
}

test "the database refuses to unpack an outfit and keep it, or to add to one that's packed" {
  with_two_outfits(() => {
    expect refusal_of(["update outfit set is_packed = false where id = 1"]) == 500
    expect refusal_of(["delete from outfit where id = 1"]) == 409
    expect refusal_of([
      "update outfit set is_packed = false where id = 1",
      "insert into outfit_item values (11, 1, false)",
      "update outfit set is_packed = true where id = 1",
    ]) == 500
    expect refusal_of(["insert into outfit_item values (11, 1, false)"]) == 500
  })
}

test "the database refuses to deliver an outfit that isn't packed, or to undo half a delivery" {
  with_two_outfits(() => {
    expect deliver(1) == 204
    expect refusal_of(["update outfit set is_delivered = true where id = 2"]) == 400
    expect refusal_of(["update outfit set is_delivered = false where id = 1"]) == 500
    expect refusal_of(["delete from delivery where donation_id = 5"]) == 500
    expect refusal_of(["delete from delivery"]) == 500
    expect refusal_of([
      "update outfit set is_delivered = false where id = 1",
      "delete from delivery where donation_id = 5",
    ]) == 500
  })
}

test "the database refuses to forget a return or another delivery, along with one that's undone" {
  with_two_outfits(() => {
    expect refusal_of(["insert into delivery values (11, 1, false), (5, 3, true)"]) is none
    expect deliver(1) == 204
    for (kept, returned, refusal) in [(11, 0, some(500)), (0, 5, some(500)), (0, 0, none)] {
      expect refusal_of([
        "update outfit set is_delivered = false where id = 1",
        "delete from delivery where donation_id <= 5 and not is_returned",
        "delete from delivery where donation_id in ({kept}, {returned})",
      ]) == refusal
    }
  })
}

test "the database refuses to remove or change a delivered garment, or to deliver it again" {
  with_two_outfits(() => {
    expect refusal_of(["insert into delivery values (11, 2)"]) is none
    expect refusal_of(["delete from donation where id = 11"]) == 409
    expect refusal_of(["update donation set size = 56 where id = 11"]) == 500
    expect refusal_of(["insert into delivery values (11, 3)"]) == 409

    expect refusal_of(["update delivery set is_returned = true"]) is none
    expect refusal_of(["insert into delivery values (11, 3)"]) is none
  })
}

test "the database refuses to deliver to anyone what they returned, or to rewrite that return" {
  with_two_outfits(() => {
    expect refusal_of(["insert into delivery values (11, 3, true)"]) is none
    expect refusal_of(["insert into delivery values (11, 3)"]) == 409
    expect refusal_of(["update delivery set is_returned = false"]) == 500
    expect refusal_of(["update delivery set request_id = 2"]) == 500
    expect refusal_of(["update delivery set donation_id = 10"]) == 500
  })
}

test "the database refuses a second outfit for a donation or a request" {
  with_two_outfits(() => {
    expect refusal_of(["insert into outfit_item values (5, 2, false)"]) == 409
    expect refusal_of(["insert into outfit (request_id, worn_with) values (2, '[]')"]) == 409
  })
}

test "the database allows the changes that leave each outfit as it was checked" {
  with_two_outfits(() => {
    expect refusal_of(["update request set name = 'Bold'"]) is none
    expect refusal_of(["update request set wearer = '1' where id = 3"]) is none
    expect refusal_of(["update donation set size = 56 where id = 11"]) is none
    expect refusal_of(["delete from outfit where id = 2"]) is none
    expect pack(1) == 204
  })
}

test "an outfit that was packed before these rules were added stays packed" {
  saved: List<Sql> = [
    "insert into request (caseworker_id, name, wearer) values (1, 'Bat', '1')",
    "insert into outfit (request_id, worn_with, is_packed) values (1, '[]', true)",
    "insert into donation (kind, size, warmth) values ('hat', 54, 3)",
    "insert into outfit_item values (1, 1, false)",
  ]
  with_upgrade_from(:first, saved, () => {
    expect admin().get("/outfits/1").int_at("items.size") == 1
    expect refusal_of(["update outfit set is_packed = false"]) == 500
  })
}

test "the database refuses to open an account again, or to close one and leave its token" {
  with_server(() => {
    _ = join("oyun", :caseworker)
    expect refusal_of(["update account set is_closed = true where id = 2"]) == 409
    expect admin().post("/accounts/2/closed", "").status() == 204
    expect refusal_of(["update account set is_closed = false where id = 2"]) == 500
  })
}
