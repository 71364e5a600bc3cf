// Helpers for the scenes, which run the real server on a simulated network, disk and clock.
import json
import server/scenarios { Reply, TestClient, anonymous, as_user }
import ../main

pub fn with_server(scene: fn()) {
  scenarios.run(
    main.main,
    settings: ["ADMIN_NAME=admin", "ADMIN_PASSWORD=admin long phrase"],
    scene,
  )
}

fn enter(path: Str, name: Str) -> TestClient {
  as_user(name).with_login(anonymous().post(path, "name={name}&password={name}+long+phrase", :form))
}

pub fn sign_up(name: Str) -> TestClient { enter("/join", name) }

pub fn log_in(name: Str) -> TestClient { enter("/login", name) }

pub fn set_role(by: TestClient, name: Str, role: Str) -> Reply {
  by.put("/members/{name}/role", json.object().put("role", role).finish())
}

pub fn appoint(name: Str, role: Str) -> TestClient {
  member = sign_up(name)
  expect set_role(log_in("admin"), name, role).status() == 204
  member
}

pub fn register(by: TestClient, name: Str, owner: Str, is_gateway: Bool = false) -> Reply {
  body = json.object()
    .put("name", name)
    .put("owner", owner)
    .put("household", "Can {name}")
    .put("address", "Carrer {name}, 1")
    .put("is_gateway", is_gateway)
  by.post("/routers", body.finish())
}

// The router that a reply has just given a key.
pub fn device(reply: Reply) -> TestClient {
  as_user(reply.text_at("name")).with_header("authorization", "Bearer {reply.text_at("key")}")
}
