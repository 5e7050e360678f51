import json
import server/access_test { Customer }
import server/scenarios { TestClient, anonymous, run_command }
import ./clothing { Kind }
import ./samples { child, full_set, garment, lacking }
import ./scenes { admin, donate, join, request_body, run_round, test_keys, with_server }

with scenarios
with Keys, KeyChecks = test_keys()

const coat: Str = `{"kind":"coat","size":140,"warmth":5}`

test "only coordinators hand out tokens, and a new token ends the last one" {
  with_server(() => {
    saraa = join("saraa", :volunteer)
    expect saraa.post("/donations", coat).status() == 201
    expect anonymous().post("/donations", coat).status() == 401
    expect saraa.post("/accounts/2/token", "").status() == 403
    expect admin().post("/accounts/2/token", "").status() == 201
    expect saraa.post("/donations", coat).status() == 401
  })
}

test "the program doesn't start with an ADMIN_TOKEN of 15 bytes" {
  with_server(() => {
    Keys.put("ADMIN_TOKEN", "x".repeat(15).bytes)
    refused = run_command("PORT=9000")
    expect refused.exit_code == 2
    expect refused.stderr.contains("ADMIN_TOKEN") and refused.stderr.contains("under 16 bytes")
  })
}

fn customer(caseworker: TestClient, volunteer: TestClient) -> Customer {
  Customer {
    people: [caseworker],
    staff: [admin(), volunteer],
    staff_only: ["/accounts/*", "/donations/*", "/outfits/*", "/rounds"],
    refused: [(volunteer, "/requests/*"), (volunteer, "/rounds"), (volunteer, "/accounts/*")],
  }
}

fn correct_a_spare(volunteer: TestClient) {
  id = volunteer.post("/donations", coat).int_at("ids.0")
  expect volunteer.put("/donations/{id}", coat.replace("140", "230")).status() == 200
}

fn set_up_caseworker(name: Str) -> Customer {
  (caseworker, volunteer) = (join(name, :caseworker), join("{name} helper", :volunteer))
  every_kind = Kind.all.map(kind => garment(kind, kind.part.smallest, 1))
  body = request_body(child(every_kind), "{name} junior")
  for _ in 0..2 {
    _ = caseworker.put("/requests/{caseworker.post("/requests", body).int_at("id")}", body)
  }

  _ = caseworker.get("/requests?after={caseworker.get("/requests?limit=1").text_at("next")}")
  donate(full_set() + every_kind)
  correct_a_spare(volunteer)
  _ = run_round()
  customer(caseworker, volunteer)
}

// This finds each route by itself, and fails if one caseworker can see or change another's data.
test "each route keeps caseworkers apart, and keeps to its role" {
  set_time_limit(5m)
  access_test.run(with_server, set_up_caseworker, [
    :shared("/appeal"),
    // A glove size is a small number, which the test would take for another caseworker's id.
    :shared_input("POST /requests", "size"),
    :shared_input("PUT /requests/:id", "size"),
    // The next test has the set-up that these need.
    :untested("GET /requests/:id/outfit"),
    :untested("POST /requests/:id/delivered"),
    :untested("POST /requests/:id/undelivered"),
    :untested("POST /requests/:id/returns"),
  ])
}

// The person is given boots, discards them, and is given another pair.
fn set_up_outfits(name: Str) -> Customer {
  (caseworker, volunteer) = (join(name, :caseworker), join("{name} helper", :volunteer))
  var wearer = lacking([:feet])
  if name == access_test.names[0] { wearer.sizes.feet = 40 }  // So neither gets the other's boots.
  id = caseworker.post("/requests", request_body(wearer, "{name} junior")).int_at("id")
  correct_a_spare(volunteer)
  for discards in [true, false] {
    donate([garment(:boots, wearer.sizes.feet, 4)])
    _ = run_round()
    list = caseworker.get("/requests/{id}/outfit")
    _ = volunteer.post("/outfits/{list.int_at("id")}/packed", "")
    expect caseworker.post("/requests/{id}/delivered", "").status() == 204
    if discards {
      body = json.object().put("discard", [list.int_at("items.0.donation_id")]).finish()
      expect caseworker.post("/requests/{id}/returns", body).status() == 200
    }
  }

  customer(caseworker, volunteer)
}

test "the routes that follow a request's outfit keep caseworkers apart" {
  set_time_limit(5m)
  access_test.run(with_server, set_up_outfits, [
    :shared("/appeal"),
    // The last test has the set-up that these need.
    :untested("DELETE /requests/:id"),
    :untested("POST /requests"),
    :untested("PUT /requests/:id"),
  ])
}
