import server/scenarios { power_loss, start }
import ./village { log_in, register, sign_up, with_server }

test "a router is registered once, for a member, under a plain name" with scenarios {
  with_server(() => {
    (admin, ona) = (log_in("admin"), sign_up("ona"))
    expect register(ona, "mill", "ona").status() == 403
    expect register(admin, "mill", "nobody").text_at("error") == "unknown_owner"
    for name in ["", "Mill", "a/b"] { expect register(admin, name, "ona").status() == 400 }
    expect register(admin, "mill", "ona").text_at("household") == "Can mill"

    power_loss()
    start([])
    expect register(admin, "mill", "ona").text_at("error") == "taken"
  })
}
