// Helpers for the tests that run the real server beside an empty database.
import json
import keys { FakeKeys }
import sql { Sql }
import server/db { Schema }
import server/scenarios { Reply, TestClient, as_user }
import server/test_db
import ./access { Role }
import ./clothing { Garment }
import ./database
import ./main
import ./wearer { Wearer }

const admin_token: Str = "the admin's token for tests"

// The test database accepts any client, so its password is empty.
pub fn test_keys() -> FakeKeys {
  FakeKeys.with_keys([("DATABASE_URL", "".bytes), ("ADMIN_TOKEN", admin_token.bytes)])
}

pub fn with_server(scene: fn()) { test_db.run(main.main, database.Migrations.steps, scene) }

// The server starts on these rows, as if an earlier release had saved them.
pub fn with_saved_rows(inserts: [Sql], scene: fn()) {
  test_db.run(main.main, database.Migrations.steps, inserts: inserts, scene)
}

fn with_token(name: Str, token: Str) -> TestClient {
  as_user(name).with_header("authorization", "Bearer {token}")
}

pub fn admin() -> TestClient { with_token("admin", admin_token) }

pub fn join(name: Str, role: Role) -> TestClient {
  body = json.object().text("name", name).text("role", role.name).finish()
  id = admin().post("/accounts", body).int_at("id")
  with_token(name, admin().post("/accounts/{id}/token", "").text_at("token"))
}

pub fn donate(garments: [Garment]) {
  for garment in garments {
    expect admin().post("/donations", json.encode(garment)).status() == 201
  }
}

pub fn request_body(wearer: Wearer, name: Str = "Bat") -> Text {
  "\{\"name\":{json.quote(name)},{json.encode(wearer)[1..]}"
}

// Returns the request's id.
pub fn submit(caseworker: TestClient, wearer: Wearer) -> Int {
  caseworker.post("/requests", request_body(wearer)).int_at("id")
}

pub fn run_round() -> Reply { admin().post("/rounds", "") }
