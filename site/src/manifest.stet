// Reads a stowage list: a few heading lines, and then a line for each container.
import unicode
import ./cells { cells_of, labeled, lines_of }
import ./route { Route, is_locode }
import ./slot { Slot, SlotError, Tier, lowest_deck_tier }
import ./stow { Container }

const usual_deck_tier = 82

// A slot that was filled down a whole spreadsheet would take minutes to check, box against box.
pub const most_in_one_slot = 10

pub data Manifest {
  ship: Text,
  route: Route,
  // The tier that stands on the hatch covers.
  deck_tier: Tier,
  containers: List<Container>,
  skipped: List<Skipped>,
  // How many slots had five digits, as they do once a spreadsheet has dropped the leading zero.
  padded_count: Int,
}

pub data Skipped { line: Size, reason: Reason }

pub type Reason =
  | too_few_cells
  | no_number
  | bad_length(Text)
  | bad_slot(Text, SlotError)
  | below_deck_tier(Tier, deck_tier: Tier)
  | crowded(Slot)
  | bad_deck_tier
  | second_port_order

pub type NoPortOrder {}

// Where each field is among a line's cells.
data Columns { number: Size = 0, length: Size = 1, slot: Size = 2, destination: Size = 3 }

// What the heading lines say. `rest` has the other lines, each with its number.
data Heading {
  ship: Text = "",
  ports: List<Text> = [],
  deck_tier: Tier = usual_deck_tier,
  skipped: List<Skipped> = [],
  rest: List<(Size, Text)> = [],
}

pub fn Manifest.read(text: Str) -> Manifest {
  heading = read_heading(text)
  if heading.ports.is_empty() { fail NoPortOrder {} }

  var manifest = Manifest {
    ship: heading.ship,
    route: Route(heading.ports),
    deck_tier: heading.deck_tier,
    containers: [],
    skipped: heading.skipped,
    padded_count: 0,
  }

  var columns = Columns {}, listed_in = Map<Slot, Int>()
  for (line, content) in heading.rest {
    cells = cells_of(content)
    if named_columns(cells) is some(named) {
      columns = named
    } else {
      manifest.add(line, cells, columns, edit listed_in) catch reason {
        manifest.skipped.push(Skipped { line, reason })
      }
    }
  }

  manifest.skipped.sort_by(skipped => skipped.line)
  manifest
}

fn read_heading(text: Str) -> Heading {
  var heading = Heading {}
  for index, content in lines_of(text) {
    (label, values) = labeled(content)
    if (label.is_empty() and values.is_empty()) or content.starts_with("# ") { continue }
    line = index + 1
    match label {
      "ship" | "vessel" => heading.ship = values.join(", ")
      "ports" | "port order" | "rotation" => heading.set_ports(line, values)
      "deck tier" => heading.set_deck_tier(line, values)
      else => heading.rest.push((line, content))
    }
  }

  if heading.ports.is_empty() { heading.take_unlabeled_ports() }
  heading
}

fn Heading.set_ports(edit self, line: Size, values: [Text]) {
  if @ports.is_empty() {
    @ports = port_names(values)
  } else {
    @skipped.push(Skipped { line, reason: :second_port_order })
  }
}

fn Heading.set_deck_tier(edit self, line: Size, values: [Text]) {
  if values is [value]
      and value.to_int() is some(number)
      and number >= lowest_deck_tier
      and Tier.of(number) is some(tier) {
    @deck_tier = tier
  } else {
    @skipped.push(Skipped { line, reason: :bad_deck_tier })
  }
}

// The port order needs no label if it comes first, and is plainly a list of names.
fn Heading.take_unlabeled_ports(edit self) {
  (_, content) = copy (@rest.first() else return)
  if content.bytes.any(byte => byte.is_digit() or byte == ':') { return }
  if named_columns(cells_of(content)) is not none { return }
  names = port_names(labeled("ports: {content}").1)
  if names.size < 2 { return }
  @ports = names
  _ = @rest.remove(0)
}

// Arrows may separate the ports too, and so may spaces if the ports are all UN/LOCODEs.
fn port_names(values: [Text]) -> List<Text> {
  var names = List<Text>()
  for value in values {
    for part in value.replace("->", ",").replace("→", ",").replace(">", ",").split(',') {
      if part.words().all(word => is_locode(word)) {
        for code in part.words() { names.push(code) }
      } else {
        names.push(unicode.trim(part))
      }
    }
  }

  names
}

// Gives none unless the line names all four columns.
fn named_columns(cells: [Text]) -> Columns? {
  names = cells.map(cell => cell.lower_ascii())
  Columns {
    number: try column_named(names, [
      "container", "container number", "container no", "number", "box", "id",
    ]),
    length: try column_named(names, ["length", "size", "feet", "ft"]),
    slot: try column_named(names, ["slot", "position", "stowage", "cell"]),
    destination: try column_named(names, ["destination", "pod", "discharge port", "port"]),
  }
}

// The likeliest name is looked for first, since a sheet may have both a "Port" and a "Destination".
fn column_named(names: [Text], choices: [Str]) -> Size? {
  for choice in choices {
    if names.find_where(name => name == choice) is some(column) { return column }
  }

  none
}

// A container whose destination isn't on the route is given a call after the last one.
fn Manifest.add(
  edit self,
  line: Size,
  cells: [Text],
  columns: Columns,
  edit listed_in: Map<Slot, Int>,
) fails Reason {
  number = cells.get(columns.number) else fail Reason.too_few_cells
  length = cells.get(columns.length) else fail Reason.too_few_cells
  code = cells.get(columns.slot) else fail Reason.too_few_cells
  destination = cells.get(columns.destination) else fail Reason.too_few_cells
  if number.is_empty() { fail Reason.no_number }
  feet = read_feet(length) else fail Reason.bad_length(length)
  is_short = code.size == 5
  slot = Slot.read(if is_short { "0{code}" } else { code }) catch error {
    fail Reason.bad_slot(code, if is_short { :not_six_digits } else { error })
  }

  if slot.is_on_deck() and slot.tier < @deck_tier {
    fail Reason.below_deck_tier(slot.tier, @deck_tier)
  }

  edit count = listed_in.get_or_insert(slot, 0)
  if count == most_in_one_slot { fail Reason.crowded(slot) }
  count += 1
  if is_short { @padded_count += 1 }
  call = @route.call_for(destination) else @route.ports.size
  @containers.push(Container { number, feet, slot, call, destination, line })
}

// Reads 20, 40', 40 ft or 40HC. A 45-footer stands in a forty-foot slot.
fn read_feet(length: Str) -> Int? {
  if length.size < 2 or length.bytes[2..].any(byte => byte.is_digit()) { return none }
  [20, 40, 45].first_where(feet => length.starts_with("{feet}"))
}
