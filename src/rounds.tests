import keys
import tasks
import server/scenarios { anonymous }
import server/test_db
import ./samples { child, full_set, garment, lacking }
import ./scenes { admin, donate, join, request_body, run_round, submit, test_keys, with_server }

with Keys, keys.KeyChecks = test_keys()

test "a round leaves earlier outfits alone" with scenarios {
  with_server(() => {
    donate(full_set())
    for _ in 0..2 { _ = submit(admin(), child()) }
    first = run_round()
    expect first.int_at("assembled") == 1 and first.int_at("still_waiting") == 1
    expect first.int_at("most_possible") == 1
    expect run_round().int_at("assembled") == 0

    donate(full_set())
    last = run_round()
    expect last.int_at("assembled") == 1 and last.int_at("still_waiting") == 0
    expect join("saraa", each(:volunteer, :caseworker)).post("/rounds", "").status() == 403
  })
}

test "a corrected request keeps its place in the queue" with scenarios {
  with_server(() => {
    donate(full_set())
    for wearer in [lacking([:feet]), child()] { _ = submit(admin(), wearer) }
    expect admin().put("/requests/1", request_body(child())).status() == 200
    expect run_round().int_at("assembled") == 1
    expect admin().get("/outfits/1").int_at("request_id") == 1
  })
}

test "rounds that run at once give each donation away once" with scenarios {
  with_server(() => {
    donate(full_set())
    for _ in 0..2 { _ = submit(admin(), child()) }
    replies = tasks.map_index(3, _ => run_round())
    saved = replies.filter(reply => reply.status() != 409)
    expect saved.sum(reply => reply.int_at("assembled")) == 1
    expect test_db.rows("select * from outfit_item").size == 5
  })
}

test "the public appeal asks for what would finish an outfit, until it has come" with scenarios {
  with_server(() => {
    expect anonymous().get("/appeal").json_at("wanted") == "[]"
    donate(full_set()[..4])
    _ = submit(admin(), child())
    expect run_round().int_at("assembled") == 0

    asked = anonymous().get("/appeal")
    expect asked.int_at("waiting") == 1 and not asked.contains("Bat")
    expect asked.json_at("wanted.0.items")
      == `[{"quantity":1,"kind":"boots","min_size":34,"max_size":36,`
        + `"size_unit":"EU shoe size","min_warmth":4}]`

    donate(full_set()[4..])
    expect run_round().int_at("assembled") == 1
    expect anonymous().get("/appeal").json_at("wanted") == "[]"
  })
}

// The auction alone finds 29 of these outfits.
test "donating just what the appeal asks for finishes every outfit that it says" with scenarios {
  set_time_limit(120s)
  with_server(() => {
    (requests, stock) = samples.random_drive(252, 100, 300, ages: 4)
    for request in requests { _ = submit(admin(), request.wearer) }
    donate(stock.values())
    _ = run_round()

    asked = anonymous().get("/appeal")
    expect not asked.contains("request_id")
    groups = json.decode<List<Group>>(asked.json_at("wanted"))[..4]
    for line in groups.flat_map(group => group.items) {
      donate(List.filled(line.quantity, garment(line.kind, line.min_size, line.min_warmth)))
    }

    expect groups.sum(group => group.outfits) == 30 and run_round().int_at("assembled") >= 30
  })
}

test "whatever fails, a round saves whole outfits with their appeal, or nothing" with scenarios {
  set_time_limit(5m)
  with_server(() => {
    donate(full_set())
    for _ in 0..2 { _ = submit(admin(), child()) }
    _ = simulate(() => run_round())
    saved = test_db.rows("""
      select (select count(*) from outfit), (select count(*) from outfit_item), round from appeal
      """)[0]
      .filter_map(value => value)
      .join(" ")
    expect saved == "0 0 0" or saved == "1 5 1"
  })
}
