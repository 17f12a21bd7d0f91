// Tests that find every route by themselves. Each feature's own scenes are beside its module.
import server/access_test { Customer }
import server/request_search
import server/scenarios
import ./scenes { log_in, sign_up }

pub fn with_server(scene: fn()) { scenarios.run(main, scene) }

fn set_up_customer(name: Str) -> Customer {
  (master, spare) = (sign_up(name), log_in(name))
  Customer { people: [master], leavers: [(spare, spare.new_request("POST", "/logout", ""))] }
}

test "each route keeps one class's sheets from another" with scenarios {
  set_time_limit(5m)
  access_test.run(with_server, set_up_customer)
}

test "no sequence of requests breaks a rule" (seed: request_search.Seed) with scenarios {
  request_search.run(with_server, seed, set_up_customer)
}
