// The ship's ports, in the order that it calls at them from here on.
import unicode

// `code` is the few letters that fit on a drawn box.
pub data Port { name: Text, code: Text }

// The first port is where the ship is now. `passed` names those that were only listed before it. A
// port's place in `ports` is its call.
pub type Route { pub readonly ports: List<Port>, pub readonly passed: List<Text>, keys: List<Text> }
  claim @keys.size == @ports.size
  claim every call, key in @keys { key == key_for(@ports[call].name) }
  // No port has two calls.
  claim every later in 0..@ports.size {
    every earlier in 0..later { not is_same_port(@ports[earlier].name, @ports[later].name) }
  }

// Two names are for the same port if they differ only in case, or both mean Singapore.
pub spec fn is_same_port(a: Str, b: Str) -> Bool {
  unicode.name_key(a) == unicode.name_key(b) or (means_singapore(a) and means_singapore(b))
}

pub spec fn means_singapore(name: Str) -> Bool {
  unicode.name_key(name) is "singapore" | "sgsin" | "sg sin" | "sin"
}

spec fn is_among(name: Str, names: [Text]) -> Bool { names.any(other => is_same_port(other, name)) }

spec fn are_different_ports(names: [Text]) -> Bool {
  every later in 0..names.size {
    every earlier in 0..later { not is_same_port(names[earlier], names[later]) }
  }
}

// The listed ports from Singapore on, and then those before it.
spec fn sailing_order(names: [Text]) -> [Text] {
  here = names.find_where(name => means_singapore(name)) else 0
  names[here..] + names[..here]
}

// A port counts at its first call.
spec fn first_calls(names: [Text]) -> [Text] {
  last = names.last() else return []
  earlier = first_calls(names[..names.size - 1])
  if earlier.any(name => is_same_port(name, last)) { earlier } else { earlier + [last] }
}

// The ship is at Singapore if that's listed, and otherwise at the first port. A liner sails a loop,
// so the ports before Singapore come round again at the end.
pub fn Route.new(names: [Text]) -> Route {
  claim result.names() == first_calls(sailing_order(names))

  // No port is lost or made up, and Singapore's boxes are never taken for a later port's.
  claim every name in names { result.calls_at(name) }
  claim every stop in result.ports { names.has(stop.name) }
  claim if names.any(name => means_singapore(name)) {
    result.ports.first() is some(first) and means_singapore(first.name)
  }

  // A port is passed just when it's listed before Singapore and not after it, and is named once.
  spec start = names.find_where(name => means_singapore(name)) else 0
  claim every left in result.passed {
    names[..start].has(left) and not is_among(left, names[start..])
  }

  claim every name in names[..start] {
    is_among(name, result.passed) or is_among(name, names[start..])
  }

  claim are_different_ports(result.passed)

  here = names.find_where(name => is_singapore(name)) else 0
  var route = Route { ports: [], passed: [], keys: [] }
  sailing = names[here..] + names[..here]
  for at, name in sailing {
    invariant route.names() == first_calls(sailing[..at])
    invariant every done in sailing[..at] { route.calls_at(done) }
    invariant every stop in route.ports { names.has(stop.name) }
    invariant if at > 0 { route.ports.size > 0 and route.ports[0].name == sailing[0] }

    route.add(name)
  }

  route.passed = left_behind(names[..here], names[here..])
  route
}

fn left_behind(before: [Text], onward: [Text]) -> List<Text> {
  claim every left in result { before.has(left) and not is_among(left, onward) }
  claim every name in before { is_among(name, result) or is_among(name, onward) }
  claim are_different_ports(result)

  var passed = List<Text>()
  for name in before {
    key = key_for(name)
    if not onward.any(other => key_for(other) == key)
        and not passed.any(other => key_for(other) == key) {
      passed.push(name)
    }
  }

  passed
}

// The ports are added afresh, so that none keeps a code that Singapore needs.
pub fn Route.with_singapore_first(self) -> Route {
  require is_singapore("Singapore")  // The prover can't work out a name's key, so this is checked.
  proved require every stop in @ports { not means_singapore(stop.name) }
  claim result.names() == ["Singapore"] + @names() and result.starts_at_singapore()
  claim result.passed.is_empty()

  var route = Route { ports: [], passed: [], keys: [] }
  route.add("Singapore")
  for at, stop in @ports {
    invariant route.names() == ["Singapore"] + @names()[..at]

    prove not route.calls_at(stop.name)
    route.add(stop.name)
  }

  route
}

fn Route.add(edit self, name: Str) {
  claim @names()
    == if (old self).calls_at(name) { (old self).names() } else { (old self).names() + [name] }

  if @call_for(name) is not none { return }
  letters = code_for(name)
  is_taken = @ports.any(other => other.code == letters)
  code = if is_taken { "{first_letters(letters, 2)}{@ports.size + 1}" } else { letters }
  @ports.push(Port { name, code })
  @keys.push(key_for(name))
}

pub spec fn Route.names(self) -> [Text] { @ports.map(stop => stop.name) }

pub spec fn Route.calls_at(self, destination: Str) -> Bool {
  @names().any(name => is_same_port(name, destination))
}

// Whether a box for this destination comes off at this call. If the ship doesn't go there, its call
// is the one after the last.
pub spec fn Route.is_call_for(self, call: Size, destination: Str) -> Bool {
  if call < @ports.size {
    is_same_port(@ports[call].name, destination)
  } else {
    call == @ports.size and not @calls_at(destination)
  }
}

// Gives none for a destination that the ship doesn't call at.
pub fn Route.call_for(self, destination: Str) -> Size? {
  claim (result is none) == not @calls_at(destination)
  claim if result is some(call) { call < @ports.size and @is_call_for(call, destination) }

  @keys.find(key_for(destination))
}

// Two boxes get the same call just when they're for the same port, or neither port is on the route.
pub proof fn same_call_is_same_port(route: Route, a: Str, a_call: Size, b: Str, b_call: Size) {
  require route.is_call_for(a_call, a) and route.is_call_for(b_call, b)
  claim (a_call == b_call)
    == (is_same_port(a, b) or (not route.calls_at(a) and not route.calls_at(b)))
}

pub fn Route.starts_at_singapore(self) -> Bool {
  claim result == (@ports.size > 0 and means_singapore(@ports[0].name))

  @ports.first() is some(first) and is_singapore(first.name)
}

pub fn is_singapore(name: Str) -> Bool { key_for(name) == "singapore" }

// Lists spell ports in any case, and may name Singapore by its UN/LOCODE.
pub fn key_for(name: Str) -> Text {
  key = unicode.name_key(name)
  if key is "sgsin" | "sg sin" | "sin" { "singapore" } else { key }
}

// A UN/LOCODE such as NLRTM begins with its country, and "Port" tells no two ports apart.
fn code_for(name: Str) -> Text {
  capitals = unicode.upper(name)
  if is_locode(name) { return name[2..] }
  first_letters(capitals.strip_prefix("PORT ") else capitals, 3)
}

pub fn is_locode(name: Str) -> Bool { name.size == 5 and name.bytes.all(byte => byte is 'A'..='Z') }

fn first_letters(name: Str, count: Int) -> Text {
  var letters = ""
  for letter in name.chars {
    if letters.char_count() < count and not letter.is_space() { letters.push_char(letter) }
  }

  letters
}
