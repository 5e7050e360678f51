// What becomes of an outfit once it's packed.
import keys
import sql { Sql }
import tasks
import server/db { Schema }
import server/scenarios { TestClient }
import server/test_db
import ./clothing { Garment }
import ./database { Migrations }
import ./main
import ./samples { garment }
import ./scenes { admin, donate, join, request_body, run_round, submit, test_keys, with_server }
import ./wearer { Sizes, Wearer }

with scenarios
with Keys, keys.KeyChecks = test_keys()

const bat = Wearer { sizes: Sizes { head: 54, torso: 140, legs: 140, hands: 5, feet: 34 } }
const bat_with_larger_feet = Wearer { sizes: Sizes { ..bat.sizes, feet: 35 } }

const clothes: List<Garment> = [
  garment(:hat, 54, 5),
  garment(:coat, 140, 5),
  garment(:trousers, 140, 5),
  garment(:mittens, 5, 5),
  garment(:boots, 34, 5),
]

// Bat's request is 1, and its outfit 1 has donations 1 to 5. The scene gets Bat's caseworker.
fn with_outfit(scene: fn(TestClient)) {
  with_server(() => {
    oyun = join("oyun", :caseworker)
    _ = submit(oyun, bat)
    donate(clothes)
    expect run_round().int_at("assembled") == 1
    scene(oyun)
  })
}

fn pack(outfit_id: Int) {
  expect admin().post("/outfits/{outfit_id}/packed", "").status() == 204
}

fn unpack(outfit_id: Int) -> Int { admin().post("/outfits/{outfit_id}/unpacked", "").status() }
fn deliver(id: Int) -> Int { admin().post("/requests/{id}/delivered", "").status() }
fn status_of(id: Int) -> Text { admin().get("/requests/{id}").text_at("status") }

fn in_stock() -> List<Int> {
  page = admin().get("/donations?in_stock=true")
  List.filled_by(page.int_at("items.size"), at => page.int_at("items.{at}.id"))
}

fn received(id: Int) -> List<Int> {
  request = admin().get("/requests/{id}")
  List.filled_by(request.int_at("received.size"), at => request.int_at("received.{at}.donation_id"))
}

fn with_delivered_outfit(scene: fn(TestClient)) {
  with_outfit(oyun => {
    pack(1)
    expect deliver(1) == 204
    scene(oyun)
  })
}

// ## Unpacking

test "a volunteer unpacks an outfit only if it's packed, and its request can then be corrected" {
  with_outfit(oyun => {
    expect unpack(1) == 409 and status_of(1) == "assembled"
    pack(1)
    expect oyun.post("/outfits/1/unpacked", "").status() == 403
    expect join("saraa", :volunteer).post("/outfits/1/unpacked", "").status() == 204
    expect unpack(1) == 404 and status_of(1) == "waiting"
    expect oyun.put("/requests/1", request_body(bat_with_larger_feet)).status() == 200
  })
}

// Bat's outfit, as a build saved it when packing was final.
fn with_outfit_packed_earlier(scene: fn()) {
  saved: List<Sql> = [
    "insert into account (name, role) values ('oyun', 'caseworker')",
    `insert into request (caseworker_id, name, wearer) values (2, 'Bat', '{"sizes":{"head":54,"torso":140,"legs":140,"hands":5,"feet":34}}')`,
    """
      insert into donation (kind, size, warmth)
      values ('hat', 54, 5), ('coat', 140, 5), ('trousers', 140, 5), ('mittens', 5, 5), ('boots', 34, 5)
      """,
    "insert into outfit (request_id, worn_with) values (1, '[]')",
    "insert into outfit_item select id, 1, false from donation",
    "update outfit set is_packed = true",
  ]
  test_db.run(main.main, Migrations.steps[..22], inserts: saved, scene)
}

test "an outfit that was packed before the upgrade is unpacked, and its request keeps its place" {
  with_outfit_packed_earlier(() => {
    expect status_of(1) == "packed" and received(1).is_empty()
    dorj = submit(admin(), bat)
    expect unpack(1) == 204 and admin().get("/outfits/1").status() == 404
    expect in_stock() == [1, 2, 3, 4, 5]

    expect run_round().int_at("assembled") == 1
    expect admin().get("/requests/1").int_at("outfit_id") == 2 and status_of(dorj) == "waiting"
    pack(2)
    expect unpack(2) == 204 and admin().delete("/requests/1").status() == 204
    expect run_round().int_at("assembled") == 1 and status_of(dorj) == "assembled"
  })
}

// ## Delivery

test "a caseworker sees what's in the bag, and records its delivery once it's packed" {
  with_outfit(oyun => {
    (other, saraa) = (join("other", :caseworker), join("saraa", :volunteer))
    expect oyun.get("/requests/1/outfit").int_at("items.size") == 5
    expect other.get("/requests/1/outfit").status() == 404
    expect saraa.get("/requests/1/outfit").status() == 403
    expect deliver(1) == 409 and unpack(1) == 409
    expect deliver(submit(oyun, bat)) == 409 and deliver(3) == 404

    pack(1)
    expect other.post("/requests/1/delivered", "").status() == 404
    expect saraa.post("/requests/1/delivered", "").status() == 403
    expect saraa.get("/outfits?is_delivered=false").int_at("items.size") == 1
    expect saraa.get("/outfits?is_delivered=true").int_at("items.size") == 0
    expect saraa.get("/donations").json_at("items.4.is_delivered") == "false"

    for _ in 0..2 {
      expect oyun.post("/requests/1/delivered", "").status() == 204
    }

    expect status_of(1) == "delivered" and received(1) == [1, 2, 3, 4, 5] and in_stock().is_empty()
    expect received(2).is_empty()
    expect oyun.get("/requests").json_at("items.0.received.4")
      == `{"donation_id":5,"kind":"boots","size":34,"warmth":5}`
    expect saraa.get("/donations?in_stock=false").json_at("items.4")
      == `{"id":5,"kind":"boots","size":34,"warmth":5,"outfit_id":1,"is_delivered":true}`
    expect saraa.get("/outfits?is_delivered=false").int_at("items.size") == 0
    list = saraa.get("/outfits?is_delivered=true&is_packed=true")
    expect list.json_at("items.0.is_packed") == "true"
    expect list.json_at("items.0.is_delivered") == "true"
  })
}

test "a delivered request can only be renamed" {
  with_delivered_outfit(oyun => {
    expect unpack(1) == 409 and admin().delete("/donations/5").status() == 409
    expect oyun.delete("/requests/1").status() == 409
    expect oyun.put("/requests/1", request_body(bat_with_larger_feet)).status() == 409
    clearing = request_body(bat).replace(`"name"`, `"received":[],"name"`)
    expect oyun.put("/requests/1", clearing).status() == 400

    pack(1)
    renamed = oyun.put("/requests/1", request_body(bat, "Bold"))
    expect renamed.status() == 200 and renamed.int_at("received.size") == 5
    expect status_of(1) == "delivered" and received(1) == [1, 2, 3, 4, 5]
  })
}

test "an outfit that was packed before the upgrade is delivered" {
  with_outfit_packed_earlier(() => expect deliver(1) == 204 and received(1) == [1, 2, 3, 4, 5])
}

test "of delivering an outfit and unpacking it at once, only one happens" {
  with_outfit(_ => {
    pack(1)
    statuses = simulate(only: [], () => tasks.all(() => deliver(1), () => unpack(1)))
    outcome = (statuses, received(1).size, in_stock().size)
    expect outcome == ((204, 409), 5, 0) or outcome == ((409, 204), 0, 5)
  })
}
