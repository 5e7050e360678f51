// The limit on extra room, from a request through to its packing list and the appeal.
import keys
import sql { Sql }
import server/scenarios { anonymous }
import ./clothing { Garment }
import ./samples { garment }
import ./scenes {
  admin, appeal_groups, asked_for, donate, pack, run_round, status_of, test_keys, with_saved_rows,
  with_server,
}

with scenarios
with Keys, keys.KeyChecks = test_keys()

const toddler: Str = `{"name":"Anu","sizes":{"head":48,"torso":86,"legs":86,"hands":1,"feet":22}}`
const default_room: Str = `{"head":4,"torso":18,"legs":12,"hands":2,"feet":2}`

fn toddler_with(field: Str) -> Text { toddler.replace(`"name"`, "{field},\"name\"") }

// Only the boots fit the toddler.
fn oversized_set() -> List<Garment> {
  [
    garment(:hat, 60, 3),
    garment(:coat, 182, 5),
    garment(:trousers, 182, 3),
    garment(:mittens, 10, 3),
    garment(:boots, 22, 4),
  ]
}

fn largest_that_fit() -> List<Garment> {
  [
    garment(:hat, 52, 3),
    garment(:coat, 104, 5),
    garment(:trousers, 98, 3),
    garment(:mittens, 3, 3),
    garment(:boots, 24, 4),
  ]
}

// What the appeal asks for in place of each of those.
const wanted: List<Text> = [
  "1 hat 48-52 warmth 3",
  "1 coat 86-104 warmth 5",
  "1 trousers 86-98 warmth 3",
  "1 mittens 1-3 warmth 3",
  "1 boots 22-24 warmth 4",
]

fn start_drive(request: Str, stock: [Garment]) {
  expect admin().post("/requests", request).status() == 201
  donate(stock)
}

fn expect_round_gives_all_five() {
  expect run_round().body == `{"assembled":1,"most_possible":1,"still_waiting":0}`
  expect admin().get("/outfits/1").int_at("items.size") == 5
  expect anonymous().get("/appeal").json_at("wanted") == "[]"
}

fn expect_round_asks_for(lines: [Text]) {
  expect run_round().body == `{"assembled":0,"most_possible":0,"still_waiting":1}`
  expect appeal_groups().map(group => (group.outfits, group.items_per_outfit)) == [(1, lines.size)]
  expect asked_for() == lines
}

test "a toddler waits, and isn't given a grown man's clothes" {
  with_server(() => {
    start_drive(toddler, oversized_set())
    expect_round_asks_for(wanted[..4])
  })
}

test "garments at the limit of the default room are given" {
  with_server(() => {
    start_drive(toddler, largest_that_fit())
    expect_round_gives_all_five()
  })
}

test "one garment just past the limit isn't given, and the appeal asks for its kind alone" {
  with_server(() => {
    var stock = largest_that_fit()
    at = each(0..5)
    stock[at].size += 1
    start_drive(toddler, stock)
    expect_round_asks_for([wanted[at]])
  })
}

test "more room for one part leaves the others at their defaults" {
  with_server(() => {
    var stock = largest_that_fit()
    stock[1].size = 116
    start_drive(toddler_with(`"extra_room":{"torso":30}`), stock)
    expect admin().get("/requests/1").json_at("extra_room")
      == `{"head":4,"torso":30,"legs":12,"hands":2,"feet":2}`
    expect_round_gives_all_five()
  })
}

test "a coat gets no more room for going over a sweater" {
  with_server(() => {
    others = largest_that_fit().filter(each => each.kind != :coat)
    start_drive(toddler, others + [garment(:coat, 110, 3), garment(:sweater, 86, 2)])
    expect_round_asks_for(["1 coat 86-104 warmth 3"])
  })
}

test "trousers that a person owns don't count if they're too large" {
  with_server(() => {
    others = largest_that_fit().filter(each => each.kind != :trousers)
    start_drive(toddler_with(`"owns":[{"kind":"trousers","size":164,"warmth":5}]`), others)
    expect_round_asks_for(["1 trousers 86-98 warmth 3"])
  })
}

test "a null for a part's room is the same as leaving it out" {
  with_server(() => {
    nulls = toddler_with(`"extra_room":{"head":null,"torso":null,"legs":null,"hands":null}`)
    expect admin().post("/requests", nulls).json_at("extra_room") == default_room
    donate(largest_that_fit())
    expect_round_gives_all_five()
    for same in [nulls, toddler, toddler_with("\"extra_room\":{default_room}")] {
      reply = admin().put("/requests/1", same)
      expect reply.json_at("extra_room") == default_room and reply.int_at("outfit_id") == 1
    }
  })
}

// ## Rows that were saved when only the feet had to have a limit

// The toddler, and `oversized_set()`.
const saved_drive: List<Sql> = [
  `insert into request (caseworker_id, name, wearer) values (1, 'Anu', '{"sizes":{"head":48,"torso":86,"legs":86,"hands":1,"feet":22},"warmth":{"head":3,"torso":5,"legs":3,"hands":3,"feet":4},"extra_room":{"feet":2},"owns":[]}')`,
  """
    insert into donation (kind, size, warmth)
    values ('hat', 60, 3), ('coat', 182, 5), ('trousers', 182, 3), ('mittens', 10, 3), ('boots', 22, 4)
    """,
]

const saved_outfit: List<Sql> = [
  "insert into outfit (request_id, worn_with) values (1, '[]')",
  "insert into outfit_item select id, 1, false from donation",
]

test "a request that was saved without limits gets the defaults" {
  with_saved_rows(saved_drive, () => {
    expect admin().get("/requests/1").json_at("extra_room") == default_room
    expect admin().get("/requests").json_at("items.0.extra_room") == default_room
    expect_round_asks_for(wanted[..4])
  })
}

test "a request that was saved without limits keeps its place" {
  with_saved_rows(saved_drive, () => {
    start_drive(toddler, largest_that_fit())
    expect run_round().int_at("assembled") == 1
    expect admin().get("/outfits/1").int_at("request_id") == 1
  })
}

test "an outfit that was assembled without limits outlasts a round and a new name" {
  with_saved_rows(saved_drive + saved_outfit, () => {
    if each(false, true) { expect pack(1) == 204 }
    list = admin().get("/outfits/1")
    expect list.int_at("items.size") == 5 and list.int_at("items.1.size") == 182

    // A caseworker may send what they first sent, or what the request now shows.
    body = each(copy toddler, toddler_with("\"extra_room\":{default_room}"))
    renamed = admin().put("/requests/1", body.replace("Anu", "Anujin"))
    expect renamed.status() == 200
    expect renamed.text_at("name") == "Anujin" and renamed.int_at("outfit_id") == 1
    expect run_round().int_at("still_waiting") == 0
    expect admin().get("/outfits/1").body == list.body
  })
}

test "an outfit that was assembled without limits outlasts a correction that goes no further over" {
  with_saved_rows(saved_drive + saved_outfit, () => {
    for (id, body) in [
      (5, `{"kind":"boots","size":23,"warmth":4}`),
      (1, `{"kind":"hat","size":60,"warmth":4}`),
      (2, `{"kind":"coat","size":176,"warmth":5}`),
    ] {
      expect admin().put("/donations/{id}", body).int_at("outfit_id") == 1
    }

    expect admin().put("/donations/2", `{"kind":"coat","size":177,"warmth":5}`).status() == 200
    expect status_of(1) == "waiting"
  })
}
