import json
import keys
import tasks
import server/scenarios { anonymous, kill, start }
import ./clothing { Garment }
import ./samples { bat, bats_clothes, garment, lacking }
import ./scenes {
  admin, asked_for, correct_donation, deliver, donate, every_list, in_stock, join, pack, run_round,
  run_round_during, send_back, status_of, submit, test_keys, to_pack, with_outfit, with_server,
}
import ./wearer { Sizes, Wearer }

with scenarios
with Keys, keys.KeyChecks = test_keys()

const dorj = Wearer { ..bat, owns: bats_clothes[..4] }

test "a volunteer corrects one garment of a pile, and it keeps its id" {
  with_outfit(oyun => {
    saraa = join("saraa", :volunteer)
    pile = `{"kind":"boots","size":40,"warmth":2,"quantity":2}`
    expect saraa.post("/donations", pile).json_at("ids") == "[6,7]"

    socks = `{"kind":"socks","size":38,"warmth":1}`
    reply = saraa.put("/donations/6", socks)
    expect reply.status() == 200
    expect reply.body == `{"id":6,"kind":"socks","size":38,"warmth":1,"is_delivered":false}`

    kill()
    start([])
    expect saraa.get("/donations?kind=socks").json_at("items") == "[{reply.body}]"
    expect saraa.get("/donations").json_at("items.6")
      == `{"id":7,"kind":"boots","size":40,"warmth":2,"is_delivered":false}`
    expect oyun.put("/donations/6", socks).status() == 403
    expect anonymous().put("/donations/6", socks).status() == 401
    expect saraa.put("/donations/99", socks).status() == 404
  })
}

test "a correction with a bad body, or with the same values, changes nothing" {
  with_outfit(_ => {
    before = every_list()
    for body in [
      `{"kind":"boots","size":55,"warmth":5}`,
      `{"kind":"boots","size":35,"warmth":6}`,
      `{"kind":"boots","size":35}`,
      `{"kind":"boots","size":35,"warmth":5,"quantity":1}`,
      `{"kind":"boots","size":35,"warmth":5,"id":6}`,
      `{"kind":"coat","size":34,"warmth":5}`,
    ] {
      expect admin().put("/donations/5", body).status() == 400
    }

    expect correct_donation(5, bats_clothes[4]).status() == 200
    expect every_list() == before
  })
}

fn expect_boots_are_final() {
  before = every_list()
  for size in [33, 35] {
    expect correct_donation(5, garment(:boots, size, 5)).status() == 409
  }

  same = correct_donation(5, bats_clothes[4])
  expect same.status() == 200 and same.body == admin().get("/donations").json_at("items.4")
  expect every_list() == before
}

test "a packed or delivered garment can't be corrected until it's back in stock" {
  with_outfit(_ => {
    expect pack(1) == 204
    expect_boots_are_final()
    expect deliver(1) == 204
    expect_boots_are_final()
    expect send_back(1, `{"restock":[1]}`).status() == 200
    expect admin().delete("/requests/1").status() == 204
    expect_boots_are_final()
    expect correct_donation(1, garment(:hat, 56, 3)).status() == 200
  })
}

test "a corrected garment is still kept from whoever returned it" {
  with_outfit(_ => {
    expect pack(1) == 204
    expect deliver(1) == 204
    expect send_back(1, `{"restock":[5]}`).status() == 200
    expect correct_donation(5, garment(:boots, 35, 5)).status() == 200
    expect run_round().int_at("assembled") == 0
  })
}

test "the next round uses the corrected values, and the appeal stays as it is until then" {
  with_outfit(_ => {
    _ = submit(admin(), dorj)
    donate([garment(:boots, 43, 4)])
    expect run_round().int_at("assembled") == 0
    asked = anonymous().get("/appeal")
    expect asked.json_at("wanted.0.items")
      == `[{"quantity":1,"kind":"boots","min_size":34,"max_size":36,`
        + `"size_unit":"EU shoe size","min_warmth":4}]`

    expect correct_donation(6, garment(:boots, 34, 4)).status() == 200
    expect anonymous().get("/appeal").body == asked.body
    expect run_round().int_at("assembled") == 1
    expect admin().get("/requests/2/outfit").json_at("items")
      == `[{"donation_id":6,"kind":"boots","size":34,"warmth":4,"is_worn_under":false}]`
    expect anonymous().get("/appeal").json_at("wanted") == "[]"
  })
}

test "correcting a donation during a round costs the outfit that was planned with it" {
  with_outfit(_ => {
    _ = submit(admin(), dorj)
    donate([garment(:boots, 34, 4)])
    round =
      run_round_during(() => expect correct_donation(6, garment(:boots, 35, 4)).status() == 200)
    expect round.status() == 201
    expect round.int_at("assembled") == 0 and round.int_at("still_waiting") == 1

    expect run_round().int_at("assembled") == 1
    expect admin().get("/requests/2/outfit").json_at("items")
      == `[{"donation_id":6,"kind":"boots","size":35,"warmth":4,"is_worn_under":false}]`
  })
}

// ## In an assembled outfit

test "an outfit keeps its id and its items, and every list shows the new values" {
  with_outfit(_ => {
    list = admin().get("/outfits/1").body
    reply = join("saraa", :volunteer).put("/donations/5", `{"kind":"boots","size":35,"warmth":4}`)
    expect reply.status() == 200 and status_of(1) == "assembled"
    expect reply.body
      == `{"id":5,"kind":"boots","size":35,"warmth":4,"outfit_id":1,"is_delivered":false}`
    expect admin().get("/donations").json_at("items.4") == reply.body
    for path in ["/outfits/1", "/requests/1/outfit"] {
      expect admin().get(path).int_at("items.4.size") == 35
      expect admin().get(path).body == list.replace(`34,"warmth":5`, `35,"warmth":4`)
    }

    expect pack(1) == 204
    expect deliver(1) == 204
    expect admin().get("/requests/1").json_at("received.4")
      == `{"donation_id":5,"kind":"boots","size":35,"warmth":4}`
  })
}

test "a correction that leaves someone cold or badly fitted takes their outfit apart" {
  (id, corrected) = each(
    (5, garment(:boots, 33, 5)),
    (5, garment(:boots, 37, 5)),
    (5, garment(:boots, 34, 3)),
    (5, garment(:socks, 34, 5)),
    (5, garment(:coat, 146, 5)),
    (2, garment(:coat, 159, 5)),
  )
  with_outfit(_ => {
    _ = submit(admin(), bat)
    reply = correct_donation(id, corrected)
    expect reply.status() == 200 and json.decode<Garment>(reply.body) == corrected
    expect admin().get("/donations?in_stock=true").json_at("items.{id - 1}") == reply.body
    expect status_of(1) == "waiting" and in_stock().size == 5
    expect pack(1) == 404

    // Bat is still ahead of the later request.
    donate([bats_clothes[id - 1]])
    expect run_round().int_at("assembled") == 1 and status_of(1) == "assembled"
  })
}

test "putting two swapped tags right costs the outfit, and the next round makes it again" {
  with_outfit(_ => {
    reply = correct_donation(2, garment(:trousers, 140, 5))
    expect reply.status() == 200
    expect reply.body == `{"id":2,"kind":"trousers","size":140,"warmth":5,"is_delivered":false}`
    expect correct_donation(3, garment(:coat, 140, 5)).status() == 200 and status_of(1) == "waiting"

    expect run_round().int_at("assembled") == 1 and to_pack(1) == [1, 2, 3, 4, 5]
    list = admin().get("/requests/1/outfit")
    expect list.int_at("id") == 2
    expect list.text_at("items.1.kind") == "trousers" and list.text_at("items.2.kind") == "coat"
  })
}

test "a round leaves corrected boots in their outfit, even if a swap would dress someone else" {
  with_outfit(_ => {
    expect correct_donation(5, garment(:boots, 36, 5)).int_at("outfit_id") == 1
    list = admin().get("/outfits/1").body
    _ = submit(admin(), Wearer { ..dorj, sizes: Sizes { ..bat.sizes, feet: 36 } })
    donate([garment(:boots, 34, 5)])

    expect run_round().body == `{"assembled":0,"most_possible":0,"still_waiting":1}`
    expect admin().get("/outfits/1").body == list and asked_for() == ["1 boots 36-38 warmth 4"]
  })
}

// Request 1 has outfit 1, of just these donations for the torso.
fn with_tops(donated: [Garment], owns: [Garment], scene: fn()) {
  with_server(() => {
    _ = submit(admin(), lacking([:torso], owns))
    donate(donated)
    expect run_round().int_at("assembled") == 1 and in_stock().size == 0
    scene()
  })
}

test "two coats change places if only that fits, and count for nothing if neither way does" {
  with_tops([garment(:coat, 146, 3), garment(:coat, 140, 2)], [], () => {
    expect correct_donation(2, garment(:coat, 152, 2)).int_at("outfit_id") == 1
    list = admin().get("/outfits/1")
    expect list.json_at("items.0.is_worn_under") == "true"
    expect list.json_at("items.1.is_worn_under") == "false"
    expect correct_donation(2, garment(:coat, 151, 2)).status() == 200 and status_of(1) == "waiting"
  })
}

test "a coat that turns out lighter is worn with the person's own sweater, if that fits under it" {
  sweater = garment(:sweater, 146, 2)
  with_tops([garment(:coat, 146, 5)], [sweater], () => {
    expect not admin().get("/outfits/1").contains("sweater")
    expect correct_donation(1, garment(:coat, 146, 3)).int_at("outfit_id") == 1
    expect admin().get("/outfits/1").json_at("worn_with.1") == json.encode(sweater)
    expect correct_donation(1, garment(:coat, 140, 3)).status() == 200 and status_of(1) == "waiting"
  })
}

test "after a return, an outfit can count on a garment that was kept, but not one that wasn't" {
  is_sweater_kept = each(true, false)
  with_tops([garment(:coat, 140, 3), garment(:sweater, 140, 2)], [], () => {
    expect pack(1) == 204
    expect deliver(1) == 204
    returned = if is_sweater_kept { `{"restock":[1]}` } else { `{"restock":[1,2]}` }
    expect send_back(1, returned).status() == 200
    donate([garment(:coat, 140, 5)])
    expect run_round().int_at("assembled") == 1
    expect correct_donation(3, garment(:coat, 140, 3)).status() == 200
    expect status_of(1) == if is_sweater_kept { "assembled" } else { "waiting" }
  })
}

test "an outfit that's packed while its boots are corrected never has boots that don't fit" {
  size = each(33, 35)
  with_outfit(_ => {
    statuses = simulate(
      only: [],
      () => tasks.all(() => pack(1), () => correct_donation(5, garment(:boots, size, 5)).status()),
    )
    outcome = (statuses, admin().get("/donations").int_at("items.4.size"))
    expect outcome is ((204, 409), 34) | ((204, 200), 35) | ((404, 200), 33)
  })
}

test "two corrections at once take an outfit apart if it could only outlast one of them" {
  with_tops([garment(:coat, 140, 3), garment(:sweater, 140, 3)], [], () => {
    statuses = simulate(
      only: [],
      () => tasks.all(
        () => correct_donation(1, garment(:coat, 140, 2)).status(),
        () => correct_donation(2, garment(:sweater, 140, 2)).status(),
      ),
    )
    expect statuses == (200, 200) and status_of(1) == "waiting"
  })
}
