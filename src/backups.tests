import ./forecasts { Forecast }
import ./samples { monday, restart, roof }

// The routers that west's restart waits for, if these are silent with these last links. One
// whose name begins with "off" isn't restarting.
fn backups_for_west(silent: [(Str, List<Str>)]) -> Text {
  rooftops = [roof("gate", ["west"]), roof("west", ["gate", "farm"]), roof("farm", ["west"])]
    + silent.map(((name, links)) => roof(name, links, 1h))
  current = Forecast(
    Network(rooftops, monday),
    silent.map(((name, _)) => "{name}").filter(name => not name.starts_with("off")),
  )
  current.impact(restart("west")).restarting_backups.join(" ")
}

test "a restart waits for each restarting router on a backup route, and for no dead end" {
  // B last checked in after a had gone down.
  route: List<(Str, List<Str>)> = [("a", ["gate", "b", "leaf"]), ("b", ["c"]), ("c", ["b", "farm"])]
  expect backups_for_west(route + [("leaf", ["a", "twig"]), ("twig", ["leaf"])]) == "a b c"
  expect backups_for_west([("a", ["gate", "leaf"]), ("leaf", ["a"]), ("c", ["farm"])]) == ""
  expect backups_for_west([("gate-2", ["ghost-1"]), ("c", ["ghost-2", "farm"])]) == "gate-2 c"
}

test "a backup route may come in by one of a router's strangers, and go on by another" {
  strangers = List.filled_by(each(1, 2, 5), number => "stranger-{number}")
  rooftops = [
    roof("gate", ["west", "ghost-1"]),
    roof("west", ["gate", "farm"]),
    roof("farm", ["west", "ghost-2"]),
    roof("a", strangers.map(name => name[..]), 1h),
  ]
  awaited = Forecast(Network(rooftops, monday), ["a"]).impact(restart("west")).restarting_backups
  expect awaited.has("a") == (strangers.size > 1)
}

test "a silent router is on a backup route only if it lies between restarting ones" {
  cut_off: List<(Str, List<Str>)> = [("a", ["gate", "off-1"]), ("off-1", ["a", "off-2"])]
  expect backups_for_west(cut_off + [("off-2", ["off-1", "b"]), ("b", ["off-2", "farm"])]) == "a b"
  expect backups_for_west(cut_off + [("off-2", ["off-1", "farm"])]) == ""
  expect backups_for_west(cut_off + [("off-2", []), ("off-3", ["b"]), ("b", ["off-3", "farm"])])
    == ""
}
