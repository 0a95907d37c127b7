fn names(route: Route) -> List<Text> { route.ports.map(stop => stop.name) }

test "a destination is found whatever its case" {
  route = Route(["Singapore", "Port Klang", "Colombo"])
  expect route.call_for("SINGAPORE") == 0 and route.call_for("SGSIN") == 0
  expect route.call_for("port klang") == 1 and route.call_for("Colombo") == 2
  expect route.call_for("Busan") is none and route.call_for("") is none
}

test "the ports before Singapore come round again at the end" {
  route = Route(["Busan", "Shanghai", "Singapore", "Colombo"])
  expect names(route) == ["Singapore", "Colombo", "Busan", "Shanghai"]
  expect route.passed == ["Busan", "Shanghai"] and route.starts_at_singapore()
}

test "a port that's called at twice takes its boxes the first time" {
  expect names(Route(["Singapore", "Colombo", "singapore", "Busan"]))
    == ["Singapore", "Colombo", "Busan"]
}

test "without Singapore, the ship is at its first port" {
  route = Route(["Colombo", "Jeddah"])
  expect names(route) == ["Colombo", "Jeddah"] and not route.starts_at_singapore()
}

test "each port has a short code of its own" {
  route = Route(["Singapore", "Port Said", "Saigon", "NLRTM", "Le Havre", "Göteborg"])
  expect route.ports.map(stop => stop.code) == ["SIN", "SAI", "SA3", "RTM", "LEH", "GÖT"]
}
