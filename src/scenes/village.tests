// Helpers for the scenes, which run the real server on a simulated network, disk and clock.
import json
import time
import server/scenarios { Reply, TestClient, anonymous, as_user, checkpoint, wait }
import ../main
import ../samples { monday }

pub fn with_server(scene: fn()) {
  scenarios.run(
    main.main,
    settings: ["ADMIN_NAME=admin", "ADMIN_PASSWORD=admin long phrase"],
    scene,
  )
}

fn enter(path: Str, name: Str) -> TestClient {
  as_user(name).with_login(anonymous().post(path, "name={name}&password={name}+long+phrase", :form))
}

pub fn sign_up(name: Str) -> TestClient { enter("/join", name) }

pub fn log_in(name: Str) -> TestClient { enter("/login", name) }

pub fn set_role(by: TestClient, name: Str, role: Str) -> Reply {
  by.put("/members/{name}/role", json.object().put("role", role).finish())
}

pub fn appoint(name: Str, role: Str) -> TestClient {
  member = sign_up(name)
  expect set_role(log_in("admin"), name, role).status() == 204
  member
}

pub fn register(by: TestClient, name: Str, owner: Str, is_gateway: Bool = false) -> Reply {
  body = json.object()
    .put("name", name)
    .put("owner", owner)
    .put("household", "Can {name}")
    .put("address", "Carrer {name}, 1")
    .put("is_gateway", is_gateway)
  by.post("/routers", body.finish())
}

// The router that a reply has just given a key.
pub fn device(reply: Reply) -> TestClient {
  as_user(reply.text_at("name")).with_header("authorization", "Bearer {reply.text_at("key")}")
}

// East and west are each other's only backup, and only the tower is a gateway:
//
//     tower - east - mill - farm
//         \ - west - /
//
// Cora is a coordinator and Vera is a volunteer. Ona owns the farm's router, and Pau the others.
pub data Village {
  cora: TestClient,
  vera: TestClient,
  ona: TestClient,
  pau: TestClient,
  devices: Map<Text, TestClient> = Map(),
  links: List<(Text, Text)> = [],
  one_sided: List<(Text, Text)> = [],  // The first router reports the second.
  switched_off: Set<Text> = Set(),
}

fn without_routers() -> Village {
  Village {
    cora: appoint("cora", "coordinator"),
    vera: appoint("vera", "volunteer"),
    ona: sign_up("ona"),
    pau: sign_up("pau"),
  }
}

pub fn Village.new() -> Village {
  var town = without_routers()
  town.add_router("tower", "pau", [])
  town.add_router("east", "pau", ["tower"])
  town.add_router("west", "pau", ["tower"])
  town.add_router("mill", "pau", ["east", "west"])
  town.add_router("farm", "ona", ["mill"])
  town
}

pub fn with_village(scene: fn(edit Village)) {
  with_server(() => {
    var town = Village()
    scene(edit town)
  })
}

// The same people, with these links in place of the village's. A relay whose name begins with
// "ghost" isn't registered.
pub fn with_links(links: [(Str, Str)], scene: fn(edit Village)) {
  with_server(() => {
    var town = without_routers()
    for (a, b) in links { town.links.push((a, b)) }
    for (a, b) in links {
      for name in [a, b] {
        if name.starts_with("ghost") or town.devices.has(name) { continue }
        town.add_router(name, if name == "farm" { "ona" } else { "pau" }, [])
      }
    }

    scene(edit town)
  })
}

// These links, at 10:05 exactly.
pub fn with_links_at_five_past(links: [(Str, Str)], scene: fn(edit Village)) {
  with_links(links, town => {
    _ = town.run_until(10, 5)
    scene(edit town)
  })
}

pub fn from_tower(routers: [Str]) -> List<(Str, Str)> { routers.map(router => ("tower", router)) }

pub const star: List<(Str, Str)> = [
  ("tower", "a"),
  ("tower", "b"),
  ("tower", "c"),
  ("tower", "d"),
  ("tower", "e"),
  ("tower", "f"),
]

pub fn now() -> Moment { Moment.from_ms(checkpoint().at) }

// A time by the clock in Catalonia, as the service writes it. A scene begins just after 10:00.
pub fn today_at(hour: Int, minute: Int) -> Text {
  "2027-03-01T{(hour - 1).zero_pad(2)}:{minute.zero_pad(2)}:00.000Z"
}

// Such as "10:15", by the clock in Catalonia.
fn clock_time(moment: Moment) -> Text { time.format(moment + 1h)[11..16] }

fn parse_time(written: Str) -> Moment { time.parse(written) else panic("it's a time") }

pub fn time_at(reply: Reply, path: Str) -> Moment { parse_time(reply.text_at(path)) }

pub fn Village.add_router(edit self, name: Str, owner: Str, neighbors: [Str]) {
  @devices[name] = device(register(@vera, name, owner, is_gateway: name == "tower"))
  for neighbor in neighbors {
    @links.push((neighbor, name))
    _ = @check_in(neighbor)
  }

  _ = @check_in(name)
}

pub fn Village.unlink(edit self, near: Str, far: Str) {
  @links.retain(((a, b)) => a != near or b != far)
  for name in [near, far] { _ = @check_in(name) }
}

pub fn Village.router(self, name: Str) -> TestClient {
  @devices.get(name) else panic("the village has this router")
}

// Every router says that it has an uplink, which only the gateway should get away with.
pub fn Village.check_in(self, name: Str) -> Reply {
  links =
    @links.filter(((a, b)) => a == name or b == name).map(((a, b)) => if a == name { b } else { a })
  heard = @one_sided.filter(((a, _)) => a == name).map(((_, b)) => b)
  body = json.object().put("links", links + heard).put("has_uplink", true)
  reply = @router(name).post("/device/check-in", body.finish())
  expect reply.status() == 200
  reply
}

pub fn restart(router: Str) -> Text {
  json.object().put("type", "restart").put("router", router).finish()
}

pub fn retune(router: Str, peer: Str) -> Text { retune_antenna(router, [peer]) }

pub fn retune_antenna(router: Str, peers: List<Text>) -> Text {
  json.object()
    .put("type", "retune")
    .put("router", router)
    .put("peers", peers)
    .object("settings", json.object().put("frequency_mhz", 5500).put("width_mhz", 20))
    .object("fallback", json.object().put("frequency_mhz", 5180).put("width_mhz", 20))
    .finish()
}

pub fn Village.preview(self, action: Str) -> Reply {
  @vera.post("/preview", `{"action":` + action + "}")
}

pub fn proposal(action: Str) -> Text { `{"reason":"maintenance","action":` + action + "}" }

// Returns the change's id.
pub fn Village.propose(self, action: Str) -> Text {
  @vera.post("/changes", proposal(action)).text_at("id")
}

pub fn Village.approve(self, id: Str, households: List<Text>) -> Reply {
  @cora.post("/changes/{id}/approve", json.object().put("households", households).finish())
}

pub fn Village.show(self, id: Str) -> Reply { @vera.get("/changes/{id}") }

pub fn Village.status(self, id: Str) -> Text { @show(id).text_at("status") }

// Checks the router in, and returns its orders with spaces between them.
pub fn Village.orders(self, name: Str) -> Text { orders_in(@check_in(name)).join(" ") }

fn orders_in(reply: Reply) -> List<Text> {
  List.filled_by(reply.int_at("instructions.size"), at => reply.text_at("instructions.{at}.order"))
}

// The body that acknowledges one of the instructions in a check-in's reply.
pub fn acknowledgment(reply: Reply, at: Int) -> Text {
  action = reply.json_at("instructions.{at}.action")
  `{"action":` + action + `,"switch_at":` + reply.json_at("instructions.{at}.switch_at") + "}"
}

pub fn Village.acknowledge(self, name: Str, reply: Reply, at: Int = 0) -> Reply {
  id = reply.text_at("instructions.{at}.change")
  @router(name).post("/device/changes/{id}/acknowledge", acknowledgment(reply, at))
}

pub fn Village.report(self, name: Str, id: Str, outcome: Str, switch_at: Str) -> Reply {
  body = json.object().put("outcome", outcome).put("switch_at", switch_at)
  @router(name).post("/device/changes/{id}/report", body.finish())
}

// Every router that's on checks in. It acknowledges what it's asked to if it `acknowledges`, and
// reports the `outcome` if there is one. Returns the go-aheads, such as "a 10:15".
fn Village.check_all_in(self, acknowledges: Bool, outcome: Str?) -> List<Text> {
  var go_aheads = List<Text>()
  for name, _ in @devices {
    if @switched_off.has(name) { continue }
    reply = @check_in(name)
    for at, order in orders_in(reply) {
      id = reply.text_at("instructions.{at}.change")
      switch_at = time_at(reply, "instructions.{at}.switch_at")
      if order == "acknowledge" and acknowledges {
        expect @acknowledge(name, reply, at).status() == 204
      }

      if order == "go" { go_aheads.push("{name} {clock_time(switch_at)}") }
      if order == "report" and outcome is some(known) {
        expect @report(name, id, known, time.format(switch_at)).status() == 204
      }
    }
  }

  go_aheads
}

// The routers check in after each minute, and report nothing.
pub fn Village.pass_minutes(self, count: Int, answering: Bool = true) {
  for _ in 0..count {
    wait(1m)
    _ = @check_all_in(acknowledges: answering, outcome: none)
  }
}

// The routers check in on each minute up to that time, and report this outcome. Returns the
// go-aheads that were given, such as "a 10:15, b 10:30".
pub fn Village.run_until(self, hour: Int, minute: Int, outcome: Str = "applied") -> Text {
  var go_aheads = Set<Text>()
  while now() < monday + 1h * (hour - 10) + 1m * minute {
    wait((now() + 1ms).round_up(1m) - now())
    go_aheads.extend(@check_all_in(acknowledges: true, outcome: outcome))
  }

  go_aheads.keys().sorted().join(", ")
}

// Gives up after 20 minutes.
pub fn Village.pass_until_released(self, id: Str) {
  for _ in 0..20 {
    if @status(id) != "released" { @pass_minutes(1) }
  }
}

// The routers in a list of objects, with spaces between them.
pub fn routers_at(reply: Reply, path: Str) -> Text {
  List.filled_by(reply.int_at("{path}.size"), at => reply.text_at("{path}.{at}.router")).join(" ")
}

pub fn rollout_of(routers: List<Text>, wave_size: Int = 20) -> Text {
  json.object()
    .put("reason", "firmware")
    .put("routers", routers)
    .put("wave_size", wave_size)
    .finish()
}

// Returns the rollout's id.
pub fn Village.roll_out(self, routers: List<Text>, wave_size: Int = 20) -> Text {
  @vera.post("/rollouts", rollout_of(routers, wave_size)).text_at("id")
}

pub fn Village.approve_rollout(self, id: Str, households: List<Text>) -> Reply {
  @cora.post("/rollouts/{id}/approve", json.object().put("households", households).finish())
}

pub fn Village.watch(self, rollout: Str) -> Reply { @cora.get("/rollouts/{rollout}") }

data ShownRestart { id: Text, router: Text, status: Text, switch_at: Moment? }

fn Village.restarts(self, rollout: Str) -> List<ShownRestart> {
  shown = json.parse(@watch(rollout).body)
  shown.at("changes").items().map(change => ShownRestart {
    id: change.at("id").text(),
    router: change.at("proposal").at("action").at("router").text(),
    status: change.at("status").text(),
    switch_at: change.at("switch_at").opt_text().map(written => parse_time(written)),
  })
}

// The id of that router's change.
pub fn Village.restart_in(self, rollout: Str, router: Str) -> Text {
  @restarts(rollout).first_where(each => each.router == router)?.id
    else panic("it's in the rollout")
}

// Such as "a 10:15, b none".
pub fn Village.times(self, rollout: Str) -> Text {
  @restarts(rollout)
    .map(each => {
      shown = each.switch_at.map(moment => clock_time(moment)) else "none"
      "{each.router} {shown}"
    })
    .join(", ")
}

// The routers that have each time, soonest first.
pub fn Village.waves(self, rollout: Str) -> List<(Moment, List<Text>)> {
  var waves = Map<Moment, List<Text>>()
  for each in @restarts(rollout) {
    switch_at = each.switch_at else panic("every restart has a time")
    waves.get_or_insert(switch_at, []).push(each.router)
  }

  waves.keys().sorted().map(switch_at => (switch_at, waves[switch_at]))
}

pub fn Village.statuses(self, rollout: Str) -> Text {
  @restarts(rollout).map(each => each.status).join(" ")
}
