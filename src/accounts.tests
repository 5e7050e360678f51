import keys
import sql { Sql }
import tasks
import server/scenarios { Reply, TestClient, anonymous, kill, served_routes, start, wait }
import ./samples { child, full_set }
import ./scenes {
  admin, donate, join, request_body, run_round, run_round_during, submit, test_keys, with_server,
  with_token, with_upgrade_from,
}

with scenarios
with Keys, keys.KeyChecks = test_keys()

fn close(id: Int, by: TestClient = admin()) -> Int { by.post("/accounts/{id}/closed", "").status() }

fn listed(page: Reply) -> List<(Int, Bool)> {
  json.decode<List<Listed>>(page.json_at("items")).map(each => (each.id, each.is_closed))
}

test "closing an account ends its access for good, and leaves its requests" {
  with_server(() => {
    oyun = join("oyun", :caseworker)
    donate(full_set() + full_set())
    for _ in 0..2 { _ = submit(oyun, child()) }
    expect run_round().int_at("assembled") == 2
    requests = admin().get("/requests")
    expect requests.int_at("items.1.outfit_id") == 2

    expect oyun.get("/accounts").status() == 403 and close(2, by: oyun) == 403
    expect close(2) == 204 and close(2) == 204 and close(999) == 404
    expect admin().get("/accounts").json_at("items")
      == `[{"id":1,"name":"admin","role":"coordinator","is_closed":false},`
        + `{"id":2,"name":"oyun","role":"caseworker","is_closed":true}]`
    expect oyun.get("/requests").status() == 401

    kill()
    start([])
    expect oyun.get("/requests").status() == 401
    expect admin().post("/accounts/2/token", "").status() == 409
    expect admin().get("/requests").body == requests.body
  })
}

test "a closed account's request keeps its place, and a coordinator can change it" {
  with_server(() => {
    for caseworker in [join("oyun", :caseworker), admin()] { _ = submit(caseworker, child()) }
    expect close(2) == 204
    expect admin().put("/requests/1", request_body(child(), "Bold")).text_at("name") == "Bold"

    donate(full_set())
    expect run_round().int_at("assembled") == 1
    expect admin().get("/outfits/1").int_at("request_id") == 1
    expect admin().delete("/requests/1").status() == 204
  })
}

test "a coordinator may close their own account, and one that they added stays open" {
  with_server(() => {
    dorj = join("dorj", :coordinator)
    expect dorj.post("/accounts", `{"name":"spare","role":"coordinator"}`).int_at("id") == 3
    spare = with_token("spare", dorj.post("/accounts/3/token", "").text_at("token"))
    expect close(2, by: dorj) == 204
    expect dorj.get("/accounts").status() == 401
    expect listed(spare.get("/accounts")) == [(1, false), (2, true), (3, false)]

    first = spare.get("/accounts?limit=2")
    expect listed(first) == [(1, false), (2, true)]
    expect listed(spare.get("/accounts?after={first.text_at("next")}")) == [(3, false)]
  })
}

test "a token that a closed coordinator issued works until it's issued again" {
  with_server(() => {
    dorj = join("dorj", :coordinator)
    expect dorj.post("/accounts", `{"name":"saraa","role":"volunteer"}`).int_at("id") == 3
    first = with_token("first", dorj.post("/accounts/3/token", "").text_at("token"))
    expect close(2) == 204 and first.get("/donations").status() == 200

    second = with_token("second", admin().post("/accounts/3/token", "").text_at("token"))
    expect first.get("/donations").status() == 401 and second.get("/donations").status() == 200
  })
}

test "on every route, a closed account gets just what the public does" {
  role = each(Role.all)
  with_server(() => {
    // It has a reply stored under its idempotency key, which a repeat mustn't fetch.
    gone = join("gone", role).with_header("idempotency-key", "same")
    (first_path, body) = if role == :volunteer {
      ("/donations", json.encode(full_set()[0]))
    } else {
      ("/requests", request_body(child()))
    }

    expect gone.post(first_path, body).status() == 201
    expect close(2) == 204

    expect served_routes().has(("POST", first_path))
    for (method, pattern) in served_routes() {
      (path, sent) = (pattern.replace(":id", "1"), if method == "GET" { "" } else { body[..] })
      (theirs, public) = (gone.call(method, path, sent), anonymous().call(method, path, sent))
      expect theirs.status() == public.status() and theirs.body == public.body
    }
  })
}

test "no token that's issued while an account is being closed outlasts it" {
  with_server(() => {
    _ = join("oyun", :caseworker)
    (closed, issued) = simulate(only: [], () => {
      tasks.all(() => close(2), () => admin().post("/accounts/2/token", ""))
    })

    expect closed == 204
    expect issued.status() == 409
      or with_token("oyun", issued.text_at("token")).get("/requests").status() == 401
  })
}

test "an upgrade ends account 1's token and no other, and it can't be closed or issued another" {
  saved: List<Sql> = [
    "update account set token_hash = sha256('an old token of account 1')",
    """
      insert into account (name, role, token_hash)
      values ('oyun', 'caseworker', sha256('an old token of account 2'))
      """,
  ]
  with_upgrade_from(:promises, saved, () => {
    expect with_token("old", "an old token of account 1").get("/requests").status() == 401
    expect with_token("oyun", "an old token of account 2").get("/requests").status() == 200
    expect admin().post("/accounts/1/token", "").status() == 409
    expect close(1) == 409
    expect admin().get("/requests").status() == 200
  })
}

test "a coordinator who's closed while their call is still arriving can't get back in by it" {
  path = each("/accounts", "/accounts/3/token", "/accounts/3/closed")
  with_server(() => {
    (dorj, oyun) = (join("dorj", :coordinator), join("oyun", :coordinator))
    (reply, _) = tasks.all(
      () => dorj.with_slow_body(1s).post(path, `{"name":"spare","role":"coordinator"}`),
      () => {
        wait(500ms)
        expect close(2) == 204
      },
    )
    expect reply.status() == 401
    expect listed(oyun.get("/accounts")) == [(1, false), (2, true), (3, false)]
  })
}

test "a round saves nothing if its own coordinator is closed meanwhile" {
  with_server(() => {
    (dorj, oyun) = (join("dorj", :coordinator), join("oyun", :caseworker))
    donate(full_set())
    _ = submit(oyun, child())
    expect run_round_during(() => expect close(2) == 204, coordinator: dorj).status() == 401
    expect run_round_during(() => expect close(3) == 204).int_at("assembled") == 1
  })
}
