import json
import server/scenarios { power_loss, start, wait }
import ./village {
  appoint, device, log_in, register, set_role, sign_up, with_links_at_five_past, with_server,
}

test "a router is registered once, for a member, under a plain name" with scenarios {
  with_server(() => {
    (admin, ona) = (log_in("admin"), sign_up("ona"))
    expect register(ona, "mill", "ona").status() == 403
    expect register(admin, "mill", "nobody").text_at("error") == "unknown_owner"
    for name in ["", "Mill", "a/b"] { expect register(admin, name, "ona").status() == 400 }
    expect register(admin, "mill", "ona").text_at("household") == "Can mill"

    power_loss()
    start([])
    expect register(admin, "mill", "ona").text_at("error") == "taken"
  })
}

test "residents see their own routers, and volunteers see them all" with scenarios {
  with_server(() => {
    (vera, ona, pau) = (appoint("vera", "volunteer"), sign_up("ona"), sign_up("pau"))
    _ = register(vera, "mill", "ona")
    _ = register(vera, "farm", "pau")
    expect ona.get("/routers").int_at("routers.size") == 1
    expect ona.get("/routers/mill").text_at("address") == "Carrer mill, 1"
    expect pau.get("/routers/mill").status() == 404

    first = vera.get("/routers?limit=1")
    expect first.text_at("routers.0.name") == "farm"
    expect vera.get("/routers?from={first.text_at("next")}").text_at("routers.0.name") == "mill"
  })
}

test "only a coordinator gives a router to another owner" with scenarios {
  with_server(() => {
    (cora, vera) = (appoint("cora", "coordinator"), appoint("vera", "volunteer"))
    (ona, pau) = (sign_up("ona"), sign_up("pau"))
    _ = register(vera, "mill", "ona")
    for by in [ona, vera] {
      expect by.patch("/routers/mill", `{"owner":"pau"}`).status() == 403
    }

    expect cora.patch("/routers/mill", `{"owner":"pau"}`).text_at("household") == "Can mill"
    expect ona.get("/routers/mill").status() == 404
    expect pau.get("/routers/mill").status() == 200
  })
}

test "nobody promotes themselves, and a demotion applies at once" with scenarios {
  with_server(() => {
    (cora, vera) = (appoint("cora", "coordinator"), appoint("vera", "volunteer"))
    expect set_role(vera, "vera", "coordinator").status() == 403
    expect set_role(cora, "vera", "admin").status() == 403
    expect set_role(cora, "vera", "resident").status() == 204
    expect register(vera, "mill", "vera").status() == 403
  })
}

test "only a router's current key speaks for it, and the key can do nothing else" with scenarios {
  with_server(() => {
    (cora, vera) = (appoint("cora", "coordinator"), appoint("vera", "volunteer"))
    mill = device(register(vera, "mill", "vera"))
    status = `{"links":["farm"]}`
    expect mill.post("/device/check-in", status).status() == 200
    expect vera.get("/routers/mill").json_at("links") == `["farm"]`
    expect vera.post("/device/check-in", status).status() == 401
    expect mill.get("/routers").status() == 401

    expect vera.post("/routers/mill/key", "").status() == 403
    replacement = device(cora.post("/routers/mill/key", ""))
    expect mill.post("/device/check-in", status).status() == 401
    expect replacement.post("/device/check-in", status).status() == 200

    expect vera.delete("/routers/mill/key").status() == 403
    expect cora.delete("/routers/mill/key").status() == 204
    expect replacement.post("/device/check-in", status).status() == 401
    expect vera.get("/routers/mill").json_at("is_retired") == "true"
    expect cora.post("/routers/mill/key", "").json_at("is_retired") == "false"
  })
}

test "an owner sets their hours, and not even a coordinator can do it for them" with scenarios {
  with_server(() => {
    (cora, ona, pau) = (appoint("cora", "coordinator"), sign_up("ona"), sign_up("pau"))
    expect register(cora, "mill", "ona").int_at("hours.size") == 24
    expect ona.put("/routers/mill/hours", `{"hours":[23,0]}`).status() == 200
    expect ona.put("/routers/mill/hours", `{"hours":[]}`).status() == 400
    expect ona.put("/routers/mill/hours", `{"hours":[24]}`).status() == 400
    expect pau.put("/routers/mill/hours", `{"hours":[9]}`).status() == 404
    expect cora.put("/routers/mill/hours", `{"hours":[9]}`).status() == 403
    expect ona.get("/routers/mill").json_at("hours") == "[23,0]"
  })
}

test "one odd name among a router's links fails its whole check-in" with scenarios {
  with_links_at_five_past([("tower", "farm")], town => {
    before = town.ona.get("/routers/farm").body
    wait(1m)
    for odd in ["AP_Gurb", "", "a".repeat(64)] {
      status = json.object().put("links", ["tower", odd]).finish()
      expect town.router("farm").post("/device/check-in", status).status() == 400
      expect town.ona.get("/routers/farm").body == before
    }

    longest = "a".repeat(63)
    town.one_sided.push(("farm", longest))
    _ = town.check_in("farm")
    expect town.ona.get("/routers/farm").json_at("links") == json.encode(["tower", longest])
  })
}
