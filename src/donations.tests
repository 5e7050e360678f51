import keys
import server/scenarios
import ./scenes { admin, join, test_keys, with_server }

with scenarios
with Keys, keys.KeyChecks = test_keys()

const three_coats: Str = `{"kind":"coat","size":140,"warmth":5,"quantity":3}`

test "a volunteer records a pile, and each garment gets an id" {
  with_server(() => {
    expect join("saraa", :volunteer).post("/donations", three_coats).json_at("ids") == "[1,2,3]"
    expect join("oyun", :caseworker).post("/donations", three_coats).status() == 403
  })
}

test "a donation that's off the scales is refused" {
  with_server(() => {
    for body in [
      `{"kind":"coat","size":12,"warmth":5}`,
      `{"kind":"boots","size":140,"warmth":5}`,
      `{"kind":"coat","size":140,"warmth":0}`,
      `{"kind":"coat","size":140,"warmth":6}`,
      `{"kind":"cape","size":140,"warmth":5}`,
      `{"kind":"coat","size":140,"warmth":5,"quantity":0}`,
      `{"kind":"coat","size":140,"warmth":5,"quantity":1001}`,
    ] {
      expect admin().post("/donations", body).status() == 400
    }
  })
}
