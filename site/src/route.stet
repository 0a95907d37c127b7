// The ship's ports, in the order that it calls at them from here on.
import unicode

// `code` is the few letters that fit on a drawn box.
pub data Port { name: Text, code: Text }

// The first port is where the ship is now. `passed` names those that were listed before it.
pub type Route { pub readonly ports: List<Port>, pub readonly passed: List<Text>, keys: List<Text> }

// The ship is at Singapore if that's listed, and otherwise at the first port. A liner sails a loop,
// so the ports before Singapore come round again at the end. A port counts at its first call.
pub fn Route.new(names: [Text]) -> Route {
  here = names.find_where(name => is_singapore(name)) else 0
  var route = Route { ports: [], passed: names[..here], keys: [] }
  for name in names[here..] { route.add(name) }
  for name in names[..here] { route.add(name) }
  route
}

fn Route.add(edit self, name: Str) {
  if @call_for(name) is not none { return }
  letters = code_for(name)
  is_taken = @ports.any(other => other.code == letters)
  code = if is_taken { "{first_letters(letters, 2)}{@ports.size + 1}" } else { letters }
  @ports.push(Port { name, code })
  @keys.push(key_for(name))
}

// Gives none for a destination that the ship doesn't call at.
pub fn Route.call_for(self, destination: Str) -> Size? { @keys.find(key_for(destination)) }

pub fn Route.starts_at_singapore(self) -> Bool {
  @ports.first() is some(first) and is_singapore(first.name)
}

fn is_singapore(name: Str) -> Bool { key_for(name) == "singapore" }

// Lists spell ports in any case, and may name Singapore by its UN/LOCODE.
fn key_for(name: Str) -> Text {
  key = unicode.name_key(name)
  if key is "sgsin" | "sg sin" | "sin" { "singapore" } else { key }
}

// A UN/LOCODE such as NLRTM begins with its country, and "Port" tells no two ports apart.
fn code_for(name: Str) -> Text {
  capitals = unicode.upper(name)
  if is_locode(name) { return name[2..] }
  first_letters(capitals.strip_prefix("PORT ") else capitals, 3)
}

pub fn is_locode(name: Str) -> Bool { name.size == 5 and name.bytes.all(byte => byte is 'A'..='Z') }

fn first_letters(name: Str, count: Int) -> Text {
  var letters = ""
  for letter in name.chars {
    if letters.char_count() < count and not letter.is_space() { letters.push_char(letter) }
  }

  letters
}
