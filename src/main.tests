// These tests run the real server on a simulated network, disk and clock.
import server/scenarios { TestClient, anonymous, as_user }

fn with_server(scene: fn()) {
  scenarios.run(main, settings: ["ADMIN_NAME=boss", "ADMIN_PASSWORD=boss password"], scene)
}

fn log_in(name: Str) -> TestClient {
  as_user(name)
    .with_login(anonymous().post("/login", "name={name}&password={name}+password", :form))
}

test "staff add customers, and strangers don't" with scenarios {
  with_server(() => {
    expect log_in("boss").post("/customers", `{"name":"Acme"}`).text_at("name") == "Acme"
    expect anonymous().post("/customers", `{"name":"Acme"}`).status() == 401
  })
}
