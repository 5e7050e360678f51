import keys
import server/scenarios
import ./scenes { admin, join, test_keys, with_server }

with scenarios
with Keys, keys.KeyChecks = test_keys()

const three_coats: Str = `{"kind":"coat","size":140,"warmth":5,"quantity":3}`

test "a volunteer records a pile, and each garment gets an id" {
  with_server(() => {
    expect join("saraa", :volunteer).post("/donations", three_coats).json_at("ids") == "[1,2,3]"
    expect join("oyun", :caseworker).post("/donations", three_coats).status() == 403
  })
}

test "a donation that's off the scales is refused" {
  with_server(() => {
    for body in [
      `{"kind":"coat","size":12,"warmth":5}`,
      `{"kind":"boots","size":140,"warmth":5}`,
      `{"kind":"coat","size":140,"warmth":0}`,
      `{"kind":"coat","size":140,"warmth":6}`,
      `{"kind":"cape","size":140,"warmth":5}`,
      `{"kind":"coat","size":140,"warmth":5,"quantity":0}`,
      `{"kind":"coat","size":140,"warmth":5,"quantity":1001}`,
    ] {
      expect admin().post("/donations", body).status() == 400
    }
  })
}

test "donations are listed by kind, until they're removed" {
  with_server(() => {
    _ = admin().post("/donations", three_coats)
    _ = admin().post("/donations", `{"kind":"boots","size":34,"warmth":4}`)
    expect admin().get("/donations?kind=boots").json_at("items")
      == `[{"id":4,"kind":"boots","size":34,"warmth":4,"is_delivered":false}]`
    expect admin().delete("/donations/2").status() == 204
    expect admin().delete("/donations/2").status() == 404
    expect admin().get("/donations").int_at("items.size") == 3
  })
}

test "a retry doesn't record a pile twice, even if a reply is lost" {
  with_server(() => {
    client = admin().with_header("idempotency-key", "pile")
    _ = simulate(only: [:lost_reply], () => client.post("/donations", three_coats))
    expect client.post("/donations", three_coats).status() == 201
    expect admin().get("/donations").int_at("items.size") == 3
  })
}
