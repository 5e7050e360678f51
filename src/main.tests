import server/scenarios { anonymous }
import ./scenes { admin, join, test_keys, with_server }

with scenarios
with Keys, KeyChecks = test_keys()

const coat: Str = `{"kind":"coat","size":140,"warmth":5}`

test "only coordinators hand out tokens, and a new token ends the last one" {
  with_server(() => {
    saraa = join("saraa", :volunteer)
    expect saraa.post("/donations", coat).status() == 201
    expect anonymous().post("/donations", coat).status() == 401
    expect saraa.post("/accounts/2/token", "").status() == 403
    expect admin().post("/accounts/2/token", "").status() == 201
    expect saraa.post("/donations", coat).status() == 401
  })
}
