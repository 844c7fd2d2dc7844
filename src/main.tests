// These tests run the real server on a simulated network, disk and clock.
import server/access_test { Customer }
import server/request_search
import server/scenarios { TestClient, anonymous, as_user }

fn with_server(scenario: fn()) { scenarios.run(main, scenario) }

fn sign_up(name: Str) -> TestClient {
  as_user(name).with_login(anonymous().post("/join", "name={name}&password={name}+password", :form))
}

test "a game needs a signed-in agent and a name" with scenarios {
  with_server(() => {
    agent = sign_up("agent")
    expect anonymous().post("/games", `{"name":"Dale"}`).status() == 401
    expect agent.post("/games", `{"name":""}`).status() == 400
    expect agent.post("/games", `{"name":"Dale"}`).status() == 201
  })
}

fn set_up_customer(name: Str) -> Customer { Customer { people: [sign_up(name)] } }

// This sends thousands of generated requests, and fails if one breaks a rule in state.stet, causes
// a panic or gets a 500.
test "no sequence of requests breaks a rule" (seed: request_search.Seed) with scenarios {
  request_search.run(with_server, seed, set_up_customer)
}
