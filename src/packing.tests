import keys
import tasks
import server/scenarios { kill, start }
import ./samples { bat, bats_clothes, child, full_set, garment, lacking }
import ./scenes {
  admin, donate, in_stock, join, pack, request_body, run_round, status_of, submit, test_keys,
  with_outfit, with_server,
}
import ./wearer { Wearer }

with scenarios
with Keys, keys.KeyChecks = test_keys()

const bat_lacking_boots = Wearer { ..bat, owns: bats_clothes[..4] }

test "a packing list says what to pack and how it's worn, even after a restart" {
  with_server(() => {
    donate([garment(:coat, 146, 3), garment(:coat, 140, 2)])
    _ = submit(admin(), lacking([:torso]))
    _ = run_round()
    kill()
    start([])

    list = join("saraa", :volunteer).get("/outfits/1")
    expect list.json_at("items.0")
      == `{"donation_id":1,"kind":"coat","size":146,"warmth":3,"is_worn_under":false}`
    expect list.json_at("items.1")
      == `{"donation_id":2,"kind":"coat","size":140,"warmth":2,"is_worn_under":true}`
    expect list.int_at("items.size") == 2 and not list.contains("Bat")
    expect list.json_at("worn_with") == json.encode(lacking([:torso]).owns)
  })
}

test "a packed outfit leaves the list of those to pack" {
  with_outfit(_ => {
    expect admin().get("/outfits?is_packed=false").int_at("items.0.items.size") == 5
    expect pack(1) == 204
    expect pack(2) == 404
    expect admin().get("/outfits?is_packed=false").int_at("items.size") == 0
    expect admin().get("/outfits").json_at("items.0.is_packed") == "true"
  })
}

test "removing a donation takes its outfit apart, until there's a replacement" {
  with_outfit(_ => {
    expect status_of(1) == "assembled"
    expect in_stock().size == 0
    expect admin().delete("/donations/5").status() == 204
    expect status_of(1) == "waiting"
    expect in_stock().size == 4

    // The new outfit has a new id, so a list that was printed earlier can't be marked packed.
    donate(bats_clothes[4..])
    _ = run_round()
    expect admin().get("/requests/1").int_at("outfit_id") == 2
    expect pack(1) == 404
  })
}

test "new measurements or a withdrawal take an outfit apart, but a new name doesn't" {
  with_outfit(_ => {
    expect join("dorj", :caseworker).delete("/requests/1").status() == 404
    expect admin().put("/requests/1", request_body(bat, "Bold")).text_at("status") == "assembled"
    if each(true, false) {
      expect admin().put("/requests/1", request_body(bat_lacking_boots)).text_at("status")
        == "waiting"
    } else {
      expect admin().delete("/requests/1").status() == 204
    }

    expect in_stock().size == 5
  })
}

test "no removal, withdrawal or correction takes a packed outfit apart" {
  with_outfit(_ => {
    expect pack(1) == 204
    expect admin().delete("/donations/5").status() == 409
    expect admin().delete("/requests/1").status() == 409
    expect admin().put("/requests/1", request_body(bat_lacking_boots)).status() == 409
    expect status_of(1) == "packed"
    expect admin().get("/outfits/1").int_at("items.size") == 5
  })
}

test "of packing an outfit and removing its boots at once, only one happens" {
  with_outfit(_ => {
    statuses = tasks.map_index(2, at => {
      if at == 0 { pack(1) } else { admin().delete("/donations/5").status() }
    })

    expect statuses == [204, 409] or statuses == [404, 204]
  })
}

test "no outfit outlasts a change that races with its round" {
  with_server(() => {
    donate(full_set())
    _ = submit(admin(), child())
    (delay, removes_boots) = (each(0ms, 1ms, 3ms, 10ms), each(true, false))
    _ = tasks.map_index(2, at => {
      if at == 0 {
        _ = run_round()
      } else {
        scenarios.wait(delay)
        if removes_boots {
          expect admin().delete("/donations/5").status() == 204
        } else {
          expect admin().put("/requests/1", request_body(child()).replace(":34", ":40")).status()
            == 200
        }
      }
    })

    expect admin().get("/outfits").int_at("items.size") == 0
  })
}

test "only its caseworker and the coordinators get a request's packing list" {
  with_server(() => {
    oyun = join("oyun", :caseworker)
    _ = submit(oyun, lacking([:feet]))
    _ = submit(admin(), child())
    expect oyun.get("/requests/1/outfit").status() == 404

    donate(full_set() + full_set())
    expect run_round().int_at("assembled") == 2
    list = admin().get("/outfits/1")
    expect list.int_at("request_id") == 1 and list.int_at("items.size") == 1
    for reader in [oyun, admin()] { expect reader.get("/requests/1/outfit").body == list.body }
    expect oyun.get("/requests/2/outfit").status() == 404
    expect join("saraa", :volunteer).get("/requests/1/outfit").status() == 403
  })
}
