// Tests of the whole server, which find each route by themselves.
import server/access_test { Customer }
import server/request_search
import server/scenarios
import ./scenes { logged_in, member_with, with_server }

// Sends each route a request that works, for the searches to copy and vary.
fn set_up_party(name: Str) -> Customer {
  scientist = member_with(name, ["lab_lead", "technician", "correlator"])
  Customer { people: [scientist], staff: [logged_in("chief")], staff_only: ["/members/*"] }
}

// Everyone aboard shares the data, so this is about roles, guests and forged credentials.
test "each route refuses those who lack its role" with scenarios {
  set_time_limit(5m)
  access_test.run(with_server, set_up_party, [:shared("/*")])
}

test "no sequence of requests breaks a rule, panics or gets a 500" (seed: request_search.Seed)
    with scenarios {
  request_search.run(with_server, seed, set_up_party)
}
