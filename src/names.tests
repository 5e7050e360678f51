import keys
import server/scenarios { Reply, TestClient, anonymous }
import server/two_worlds
import ./samples { child, full_set, lacking }
import ./scenes { donate, join, request_body, run_round, test_keys, with_server }

with scenarios
with Keys, keys.KeyChecks = test_keys()

// One person gets an outfit, and the other is on the appeal. Every client uses the same
// idempotency key, in case a repeat could fetch another's reply.
fn submit_two(caseworker: TestClient, name: Str) -> Reply {
  _ = caseworker.post("/requests", request_body(child(), name))
  caseworker.with_header("idempotency-key", "same").post("/requests", request_body(child(), name))
}

test "nobody else can tell what a caseworker's people are called" {
  set_time_limit(5m)
  two_worlds.run(with_server, worlds => {
    (oyun, dorj) = (join("oyun", :caseworker), join("dorj", :caseworker))
    saraa = join("saraa", :volunteer)
    _ = worlds.secretly_either(
      owner: oyun,
      outsiders: [dorj, saraa, anonymous()],
      () => submit_two(oyun, "Bat"),
      () => submit_two(oyun, "Tsetsegmaa"),
    )

    // Guessing the name, in a request of their own or in the other's, tells them nothing.
    _ = submit_two(dorj, "Bat")
    for outsider in [dorj, saraa, anonymous()] {
      _ = outsider.with_header("idempotency-key", "same").post("/requests", request_body(child()))
      for id in 1..=2 {
        _ = outsider.put("/requests/{id}", request_body(lacking([:feet])))
      }
    }

    donate(full_set() + full_set()[..1])
    expect run_round().int_at("assembled") == 1

    // This reads the outfit's request on a volunteer's behalf.
    expect saraa.put("/donations/5", `{"kind":"boots","size":35,"warmth":4}`).int_at("outfit_id")
      == 1
    expect saraa.post("/outfits/1/packed", "").status() == 204
    statuses = [dorj, saraa, anonymous()].map(outsider => outsider.delete("/donations/1").status())
    expect statuses == [403, 409, 401]
    expect saraa.delete("/donations/6").status() == 204

    expect saraa.post("/outfits/1/unpacked", "").status() == 204
    expect run_round().int_at("assembled") == 1
    expect saraa.post("/outfits/2/packed", "").status() == 204

    // A return replies with the request, name and all.
    expect oyun.post("/requests/1/delivered", "").status() == 204
    for outsider in [dorj, saraa, anonymous()] {
      _ = outsider.post("/outfits/2/unpacked", "")
      _ = outsider.post("/requests/1/delivered", "")
      _ = outsider.post("/requests/1/undelivered", "")
      _ = outsider.post("/requests/1/returns", `{"restock":[5]}`)
    }

    worlds.also_get(["/requests?limit=1", "/outfits?is_packed=true", "/donations?in_stock=false"])
  })
}
