import json
import keys
import sql { Sql }
import tasks
import server/scenarios { anonymous, kill, start }
import ./samples { bat, bats_clothes, garment }
import ./scenes {
  admin, asked_for, correct_donation, deliver, donate, donations_where, every_list, in_stock, join,
  old_copy_saves, pack, received, request_body, restock, run_round, run_round_during, send_back,
  status_of, submit, test_keys, to_pack, undo_delivery, unpack, with_delivered_outfit, with_outfit,
  with_upgrade_from,
}
import ./wearer { Sizes, Wearer }

with scenarios
with Keys, keys.KeyChecks = test_keys()

const bat_with_larger_feet = Wearer { sizes: Sizes { ..bat.sizes, feet: 35 } }

// ## Unpacking

test "a volunteer unpacks an outfit only if it's packed, and its request can then be corrected" {
  with_outfit(oyun => {
    expect unpack(1) == 409 and status_of(1) == "assembled"
    expect pack(1) == 204
    expect oyun.post("/outfits/1/unpacked", "").status() == 403
    expect join("saraa", :volunteer).post("/outfits/1/unpacked", "").status() == 204
    expect unpack(1) == 404 and status_of(1) == "waiting"
    expect oyun.put("/requests/1", request_body(bat_with_larger_feet)).status() == 200
  })
}

// Bat's outfit, as a build saved it when packing was final.
fn with_outfit_packed_earlier(scene: fn()) {
  saved: List<Sql> = [
    "insert into account (name, role) values ('oyun', 'caseworker')",
    `insert into request (caseworker_id, name, wearer) values (2, 'Bat', '{"sizes":{"head":54,"torso":140,"legs":140,"hands":5,"feet":34}}')`,
    """
      insert into donation (kind, size, warmth)
      values ('hat', 54, 5), ('coat', 140, 5), ('trousers', 140, 5), ('mittens', 5, 5), ('boots', 34, 5)
      """,
    "insert into outfit (request_id, worn_with) values (1, '[]')",
    "insert into outfit_item select id, 1, false from donation",
    "update outfit set is_packed = true",
  ]
  with_upgrade_from(:closed_accounts, saved, scene)
}

test "an outfit that was packed before the upgrade is unpacked, and its request keeps its place" {
  with_outfit_packed_earlier(() => {
    expect status_of(1) == "packed" and received(1).is_empty()
    dorj = submit(admin(), bat)
    expect unpack(1) == 204 and admin().get("/outfits/1").status() == 404
    expect in_stock() == [1, 2, 3, 4, 5]

    expect run_round().int_at("assembled") == 1
    expect admin().get("/requests/1").int_at("outfit_id") == 2 and status_of(dorj) == "waiting"
    expect pack(2) == 204
    expect unpack(2) == 204 and admin().delete("/requests/1").status() == 204
    expect run_round().int_at("assembled") == 1 and status_of(dorj) == "assembled"
  })
}

// ## Delivery

test "a caseworker sees what's in the bag, and records its delivery once it's packed" {
  with_outfit(oyun => {
    (other, saraa) = (join("other", :caseworker), join("saraa", :volunteer))
    expect oyun.get("/requests/1/outfit").int_at("items.size") == 5
    expect other.get("/requests/1/outfit").status() == 404
    expect saraa.get("/requests/1/outfit").status() == 403
    expect deliver(1) == 409 and unpack(1) == 409
    expect deliver(submit(oyun, bat)) == 409 and deliver(3) == 404

    expect pack(1) == 204
    expect other.post("/requests/1/delivered", "").status() == 404
    expect saraa.post("/requests/1/delivered", "").status() == 403
    expect saraa.get("/outfits?is_delivered=false").int_at("items.size") == 1
    expect saraa.get("/outfits?is_delivered=true").int_at("items.size") == 0
    expect saraa.get("/donations").json_at("items.4.is_delivered") == "false"

    for _ in 0..2 {
      expect oyun.post("/requests/1/delivered", "").status() == 204
    }

    expect status_of(1) == "delivered" and received(1) == [1, 2, 3, 4, 5] and in_stock().is_empty()
    expect received(2).is_empty()
    expect oyun.get("/requests").json_at("items.0.received.4")
      == `{"donation_id":5,"kind":"boots","size":34,"warmth":5}`
    expect saraa.get("/donations?in_stock=false").json_at("items.4")
      == `{"id":5,"kind":"boots","size":34,"warmth":5,"outfit_id":1,"is_delivered":true}`
    expect saraa.get("/outfits?is_delivered=false").int_at("items.size") == 0
    list = saraa.get("/outfits?is_delivered=true&is_packed=true")
    expect list.json_at("items.0.is_packed") == "true"
    expect list.json_at("items.0.is_delivered") == "true"
  })
}

test "a delivered request can only be renamed" {
  with_delivered_outfit(oyun => {
    expect unpack(1) == 409 and admin().delete("/donations/5").status() == 409
    expect oyun.delete("/requests/1").status() == 409
    expect oyun.put("/requests/1", request_body(bat_with_larger_feet)).status() == 409
    clearing = request_body(bat).replace(`"name"`, `"received":[],"name"`)
    expect oyun.put("/requests/1", clearing).status() == 400

    expect pack(1) == 204
    renamed = oyun.put("/requests/1", request_body(bat, "Bold"))
    expect renamed.status() == 200 and renamed.int_at("received.size") == 5
    expect status_of(1) == "delivered" and received(1) == [1, 2, 3, 4, 5]
  })
}

test "an outfit that was packed before the upgrade is delivered" {
  with_outfit_packed_earlier(() => expect deliver(1) == 204 and received(1) == [1, 2, 3, 4, 5])
}

test "of delivering an outfit and unpacking it at once, only one happens" {
  with_outfit(_ => {
    expect pack(1) == 204
    statuses = simulate(only: [], () => tasks.all(() => deliver(1), () => unpack(1)))
    outcome = (statuses, received(1).size, in_stock().size)
    expect outcome == ((204, 409), 5, 0) or outcome == ((409, 204), 0, 5)
  })
}

// ## Returns

const boots = bats_clothes[4]

fn restock_boots() { expect send_back(1, `{"restock":[5]}`).status() == 200 }

test "someone who returns their boots gets another pair, and nothing else" {
  with_delivered_outfit(oyun => {
    reply = oyun.post("/requests/1/returns", `{"restock":[5]}`)
    expect reply.status() == 200 and reply.body == oyun.get("/requests/1").body
    expect status_of(1) == "waiting" and received(1) == [1, 2, 3, 4] and in_stock() == [5]
    expect oyun.get("/requests/1/outfit").status() == 404 and deliver(1) == 409

    kill()
    start([])
    expect run_round().int_at("assembled") == 0 and asked_for() == ["1 boots 34-36 warmth 4"]

    donate([boots])
    expect run_round().int_at("assembled") == 1 and to_pack(1) == [6]
    expect oyun.get("/requests/1/outfit").json_at("worn_with") == json.encode(bats_clothes[..4])
    expect pack(2) == 204
    expect deliver(1) == 204 and received(1) == [1, 2, 3, 4, 6]
  })
}

test "someone else gets the returned boots, and their first owner gets a pair just like them" {
  with_delivered_outfit(_ => {
    restock_boots()
    dorj = submit(admin(), Wearer { ..bat, owns: bats_clothes[..4] })
    donate([boots])
    expect run_round().int_at("assembled") == 2 and to_pack(1) == [6] and to_pack(dorj) == [5]

    // They can be delivered and discarded again.
    expect pack(3) == 204
    expect deliver(dorj) == 204 and send_back(1, `{"restock":[5]}`).status() == 409
    expect send_back(dorj, `{"discard":[5]}`).status() == 200 and to_pack(1) == [6]
  })
}

test "kept garments count only while they fit, and stay delivered after a withdrawal" {
  with_delivered_outfit(oyun => {
    expect send_back(1, `{"restock":[5],"discard":[2]}`).status() == 200
    grown = Wearer { sizes: Sizes { ..bat.sizes, head: 55, feet: 35 } }
    expect oyun.put("/requests/1", request_body(grown)).status() == 200
    expect received(1) == [1, 3, 4] and run_round().int_at("assembled") == 0
    expect asked_for()
      == ["1 hat 55-59 warmth 3", "1 coat 140-158 warmth 5", "1 boots 35-37 warmth 4"]

    expect oyun.delete("/requests/1").status() == 204 and in_stock() == [5]
    expect admin().delete("/donations/1").status() == 409
    expect admin().get("/donations").json_at("items")
      == `[{"id":1,"kind":"hat","size":54,"warmth":5,"outfit_id":null,"is_delivered":true},`
        + `{"id":3,"kind":"trousers","size":140,"warmth":5,"outfit_id":null,"is_delivered":true},`
        + `{"id":4,"kind":"mittens","size":5,"warmth":5,"outfit_id":null,"is_delivered":true},`
        + `{"id":5,"kind":"boots","size":34,"warmth":5,"is_delivered":false}]`

    _ = submit(oyun, Wearer { ..bat, owns: [bats_clothes[1]] })
    expect run_round().int_at("assembled") == 0
  })
}

test "a correction doesn't bring back what was returned" {
  with_delivered_outfit(oyun => {
    restock_boots()
    for wearer in [bat_with_larger_feet, bat] {
      expect oyun.put("/requests/1", request_body(wearer)).status() == 200
    }

    expect run_round().int_at("assembled") == 0
  })
}

test "someone who's submitted again may get what their earlier request returned" {
  with_delivered_outfit(oyun => {
    expect send_back(1, `{"restock":[1,2,3,4,5]}`).status() == 200
    expect run_round().int_at("assembled") == 0
    expect oyun.delete("/requests/1").status() == 204 and submit(oyun, bat) == 2
    expect run_round().int_at("assembled") == 1 and to_pack(2) == [1, 2, 3, 4, 5]
  })
}

test "a return that's refused changes nothing" {
  with_delivered_outfit(_ => {
    for body in [`{}`, `{"restock":[5],"discard":[5]}`, `{"restock":[]}`, `{"discard":[99,99]}`] {
      expect send_back(1, body).status() == 400
    }

    expect send_back(1, `{"restock":[5,99]}`).status() == 409
    for (client, status) in [(join("other", :caseworker), 404), (join("saraa", :volunteer), 403)] {
      expect client.post("/requests/1/returns", `{"restock":[5]}`).status() == status
    }

    expect status_of(1) == "delivered" and received(1) == [1, 2, 3, 4, 5]

    restock_boots()
    expect send_back(1, `{"discard":[5]}`).status() == 409
    donate([boots])
    expect run_round().int_at("assembled") == 1
    expect pack(2) == 204
    expect send_back(1, `{"discard":[1]}`).status() == 409 and status_of(1) == "packed"
    expect unpack(2) == 204 and send_back(1, `{"discard":[1]}`).status() == 200
    expect received(1) == [2, 3, 4] and in_stock() == [5, 6]
  })
}

test "a return ends an outfit that's only assembled, or that was delivered later" {
  with_delivered_outfit(_ => {
    restock_boots()
    donate([boots])
    expect run_round().int_at("assembled") == 1
    is_delivered = each(false, true)
    if is_delivered {
      expect pack(2) == 204
      expect deliver(1) == 204
    }

    expect send_back(1, `{"restock":[1]}`).text_at("status") == "waiting"
    expect admin().get("/outfits").int_at("items.size") == 0
    if is_delivered {
      expect received(1) == [2, 3, 4, 6] and in_stock() == [1, 5]
    } else {
      expect received(1) == [2, 3, 4] and in_stock() == [1, 5, 6]
    }
  })
}

test "a return during a round costs that request its outfit" {
  with_delivered_outfit(_ => {
    restock_boots()
    donate([boots])
    round = run_round_during(() => expect send_back(1, `{"discard":[2]}`).status() == 200)
    expect round.status() == 201
    expect round.int_at("assembled") == 0 and round.int_at("still_waiting") == 1
    expect in_stock() == [5, 6]
    expect run_round().int_at("assembled") == 0 and asked_for() == ["1 coat 140-158 warmth 5"]
  })
}

test "removing returned boots during a round doesn't cost their first owner's new outfit" {
  with_delivered_outfit(_ => {
    restock_boots()
    donate([boots])
    round = run_round_during(() => expect admin().delete("/donations/5").status() == 204)
    expect round.int_at("assembled") == 1 and to_pack(1) == [6]
  })
}

test "of packing an outfit and returning the coat that it relies on at once, only one happens" {
  with_delivered_outfit(_ => {
    restock_boots()
    donate([boots])
    expect run_round().int_at("assembled") == 1
    statuses = simulate(
      only: [],
      () => tasks.all(() => pack(2), () => send_back(1, `{"discard":[2]}`).status()),
    )

    expect statuses == (204, 409) or statuses == (404, 200)
  })
}

// ## Undoing a delivery

test "whoever may record a delivery may undo it, and the outfit is then just as it was packed" {
  with_outfit(oyun => {
    expect undo_delivery(1) == 409 and undo_delivery(2) == 404
    expect pack(1) == 204
    packed = every_list()
    expect undo_delivery(1) == 204 and every_list() == packed

    expect deliver(1) == 204
    (other, saraa) = (join("other", :caseworker), join("saraa", :volunteer))
    for (client, status) in [(other, 404), (saraa, 403), (anonymous(), 401)] {
      expect client.post("/requests/1/undelivered", "").status() == status
    }

    expect status_of(1) == "delivered"
    for _ in 0..2 {
      expect oyun.post("/requests/1/undelivered", "").status() == 204
    }

    kill()
    start([])
    expect every_list() == packed
    expect status_of(1) == "packed" and received(1).is_empty() and in_stock().is_empty()
    expect deliver(1) == 204 and received(1) == [1, 2, 3, 4, 5]

    expect undo_delivery(1) == 204 and unpack(1) == 204
    expect run_round().int_at("assembled") == 1 and to_pack(1) == [1, 2, 3, 4, 5]
    expect asked_for().is_empty()
  })
}

test "undoing a delivery leaves earlier deliveries and returns, and a new name" {
  with_delivered_outfit(oyun => {
    restock_boots()
    expect undo_delivery(1) == 409
    donate([boots])
    expect run_round().int_at("assembled") == 1 and to_pack(1) == [6]
    expect pack(2) == 204
    expect deliver(1) == 204 and oyun.put("/requests/1", request_body(bat, "Bold")).status() == 200

    expect undo_delivery(1) == 204 and undo_delivery(1) == 204
    expect status_of(1) == "packed" and received(1) == [1, 2, 3, 4]
    expect oyun.get("/requests/1").text_at("name") == "Bold"
    expect unpack(2) == 204 and admin().delete("/donations/6").status() == 204
    expect run_round().int_at("assembled") == 0 and in_stock() == [5]
    expect asked_for() == ["1 boots 34-36 warmth 4"]
  })
}

test "an outfit whose delivery is undone is as final as any that's packed" {
  with_delivered_outfit(oyun => {
    larger_boots = garment(:boots, 35, 5)
    expect undo_delivery(1) == 204
    expect correct_donation(5, larger_boots).status() == 409
    expect admin().delete("/donations/5").status() == 409
    expect send_back(1, `{"restock":[5]}`).status() == 409
    expect oyun.delete("/requests/1").status() == 409

    expect unpack(1) == 204
    reply = correct_donation(5, larger_boots)
    expect reply.status() == 200
    expect reply.body == `{"id":5,"kind":"boots","size":35,"warmth":5,"is_delivered":false}`
  })
}

test "a delivery with nothing to pack can be undone, and its request then withdrawn" {
  with_outfit(_ => {
    dorj = submit(admin(), Wearer { ..bat, owns: bats_clothes })
    expect run_round().int_at("assembled") == 1 and to_pack(dorj).is_empty()
    expect pack(2) == 204
    expect deliver(dorj) == 204 and undo_delivery(dorj) == 204 and status_of(dorj) == "packed"
    expect unpack(2) == 204 and admin().delete("/requests/{dorj}").status() == 204
  })
}

test "of undoing a delivery and returning its boots at once, only one happens" {
  with_delivered_outfit(_ => {
    statuses = simulate(only: [], () => {
      tasks.all(() => undo_delivery(1), () => send_back(1, `{"restock":[5]}`).status())
    })

    outcome = (statuses, received(1).size, in_stock().size)
    expect outcome == ((204, 409), 0, 0) or outcome == ((409, 200), 4, 1)
  })
}

// ## Restocking after a withdrawal

test "a volunteer restocks a delivered garment, but only once its request is withdrawn" {
  with_outfit(oyun => {
    expect restock(2) == 409
    expect pack(1) == 204
    expect restock(2) == 409
    expect deliver(1) == 204 and restock(2) == 409
    restock_boots()
    expect restock(2) == 409 and received(1) == [1, 2, 3, 4]

    expect oyun.delete("/requests/1").status() == 204
    expect oyun.post("/donations/2/restocked", "").status() == 403
    saraa = join("saraa", :volunteer)
    for _ in 0..2 {
      reply = saraa.post("/donations/2/restocked", "")
      expect reply.status() == 200
      expect reply.body == `{"id":2,"kind":"coat","size":140,"warmth":5,"is_delivered":false}`
    }

    expect restock(99) == 404 and in_stock() == [2, 5]
    for at in [0, 2, 3] {
      expect saraa.get("/donations").json_at("items.{at}.is_delivered") == "true"
    }

    dorj = submit(oyun, Wearer { ..bat, owns: [bats_clothes[0], bats_clothes[2], bats_clothes[3]] })
    expect run_round().int_at("assembled") == 1 and to_pack(dorj) == [2, 5]
  })
}

test "boots that are restocked after someone else's withdrawal don't go to whoever returned them" {
  with_delivered_outfit(oyun => {
    restock_boots()
    dorj = submit(oyun, Wearer { ..bat, owns: bats_clothes[..3] })
    donate([bats_clothes[3]])
    expect run_round().int_at("assembled") == 1 and to_pack(dorj) == [5, 6]
    expect pack(2) == 204
    expect deliver(dorj) == 204 and send_back(dorj, `{"discard":[6]}`).status() == 200
    expect oyun.delete("/requests/{dorj}").status() == 204

    expect join("saraa", :volunteer).post("/donations/5/restocked", "").status() == 200
    expect run_round().int_at("assembled") == 0 and status_of(1) == "waiting" and in_stock() == [5]
  })
}

test "a restocked garment can be corrected and removed, and a discarded one can't be restocked" {
  with_delivered_outfit(oyun => {
    expect send_back(1, `{"restock":[4],"discard":[5]}`).status() == 200
    expect oyun.delete("/requests/1").status() == 204 and restock(5) == 404
    expect donations_where("in_stock=false&kind=coat") == [2]
    expect donations_where("in_stock=true&kind=coat").is_empty()

    expect restock(2) == 200
    expect donations_where("in_stock=false&kind=coat").is_empty()
    expect donations_where("in_stock=true&kind=coat") == [2]

    expect correct_donation(2, garment(:coat, 146, 5)).status() == 200
    expect admin().delete("/donations/2").status() == 204 and in_stock() == [4]
  })
}

test "a garment that's restocked while its request is being withdrawn comes back only after that" {
  with_delivered_outfit(_ => {
    restock_boots()
    statuses = simulate(only: [], () => {
      tasks.all(() => restock(2), () => admin().delete("/requests/1").status())
    })

    expect (statuses == (200, 204) and in_stock() == [2, 5])
      or (statuses == (409, 204) and in_stock() == [5])
  })
}

// ## An older copy that's still serving

test "an old copy can't give away the garments that someone has kept" {
  with_outfit_packed_earlier(() => {
    expect deliver(1) == 204 and send_back(1, `{"discard":[5]}`).status() == 200
    dorj = submit(admin(), Wearer { ..bat, owns: [boots] })
    expect not old_copy_saves(dorj, [1, 2, 3, 4])
    expect admin().get("/outfits").int_at("items.size") == 0 and received(1) == [1, 2, 3, 4]

    round = run_round()
    expect round.int_at("assembled") == 0 and round.int_at("still_waiting") == 2
  })
}

test "an old copy can't give someone the garments that they returned" {
  with_outfit_packed_earlier(() => {
    expect deliver(1) == 204 and send_back(1, `{"restock":[1,2,3,4,5]}`).status() == 200
    expect not old_copy_saves(1, [1, 2, 3, 4, 5])
    expect admin().get("/outfits").int_at("items.size") == 0 and in_stock() == [1, 2, 3, 4, 5]

    dorj = submit(admin(), bat)
    expect run_round().int_at("assembled") == 1 and to_pack(dorj) == [1, 2, 3, 4, 5]
  })
}

test "an outfit that an old copy has already saved with a kept garment can only be unpacked" {
  saved: List<Sql> = [
    `insert into request (caseworker_id, name, wearer) select 1, name, '{"sizes":{"head":54,"torso":140,"legs":140,"hands":5,"feet":34}}' from unnest(array['Bat', 'Dorj']) name`,
    "insert into donation (kind, size, warmth) values ('hat', 54, 5)",
    "insert into delivery values (1, 1)",
    "insert into outfit (request_id, worn_with) values (2, '[]')",
    "insert into outfit_item values (1, 1, false)",
  ]
  with_upgrade_from(:corrections, saved, () => {
    expect pack(1) == 204
    expect deliver(2) == 409 and unpack(1) == 204 and status_of(2) == "waiting"
    expect received(1) == [1] and in_stock().is_empty()
  })
}
