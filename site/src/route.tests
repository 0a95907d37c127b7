fn names(route: Route) -> List<Text> { route.ports.map(stop => stop.name) }

test "a destination is found whatever its case" {
  route = Route(["Singapore", "Port Klang", "Colombo"])
  expect route.call_for("SINGAPORE") == 0 and route.call_for("SGSIN") == 0
  expect route.call_for("port klang") == 1 and route.call_for("Colombo") == 2
  expect route.call_for("Busan") is none and route.call_for("") is none
}

test "the ports before Singapore come round again at the end" {
  route = Route(["Busan", "Shanghai", "Singapore", "Colombo"])
  expect names(route) == ["Singapore", "Colombo", "Busan", "Shanghai"]
  expect route.passed == ["Busan", "Shanghai"] and route.starts_at_singapore()
}

test "a port that's called at twice takes its boxes the first time" {
  expect names(Route(["Singapore", "Colombo", "singapore", "Busan"]))
    == ["Singapore", "Colombo", "Busan"]
}

test "without Singapore, the ship is at its first port" {
  route = Route(["Colombo", "Jeddah"])
  expect names(route) == ["Colombo", "Jeddah"] and not route.starts_at_singapore()
}

test "each port has a short code of its own" {
  route = Route(["Singapore", "Port Said", "Saigon", "NLRTM", "Le Havre", "Göteborg"])
  expect route.ports.map(stop => stop.code) == ["SIN", "SAI", "SA3", "RTM", "LEH", "GÖT"]
}

table Spelling | text: Str   | place: Int {
  singapore    | "Singapore" | 0
  locode       | "sgsin"     | 0
  colombo      | "Colombo"   | 1
  shouted      | " COLOMBO " | 1
  busan        | "Busan"     | 2
  accented     | "Göteborg"  | 3
  capitals     | "GÖTEBORG"  | 3
}

test "the calls are those of a ship that sails the loop from Singapore" (listed: List<Spelling>) {
  start = listed.find_where(spelling => spelling.place == 0) else 0
  var visited = List<Int>()
  for step in 0..listed.size {
    place = listed[(start + step) % listed.size].place
    if not visited.has(place) { visited.push(place) }
  }

  route = Route(listed.map(spelling => Text(spelling.text)))
  for spelling in Spelling.all {
    expect route.call_for(spelling.text) == visited.find(spelling.place)
  }
}
