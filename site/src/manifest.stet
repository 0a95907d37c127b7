// Reads a stowage list: a few heading lines, and then a line for each container.
import ./cells { lines_of }
import ./line { Columns, Line, read_feet, unlabeled_ports }
import ./route { Route }
import ./slot { Slot, SlotError, Tier }
import ./stow { Container }

const usual_deck_tier = 82

// A slot that was filled down a whole spreadsheet would take minutes to check, box against box.
pub const most_in_one_slot = 10

pub data Manifest {
  ship: Text,
  route: Route,
  // The tier that stands on the hatch covers.
  deck_tier: Tier,
  containers: List<Container>,
  skipped: List<Skipped>,
  // How many slots had five digits, as they do once a spreadsheet has dropped the leading zero.
  padded_count: Int,
}

pub data Skipped { line: Size, reason: Reason }

pub type Reason =
  | too_few_cells
  | no_number
  | bad_length(Text)
  | bad_slot(Text, SlotError)
  | below_deck_tier(Tier, deck_tier: Tier)
  | crowded(Slot)
  | bad_deck_tier
  | second_port_order

pub type NoPortOrder {}

// The ports as they're listed, and the index of the line that they're on.
data PortOrder { at: Size, names: List<Text> }

pub fn Manifest.read(text: Str) -> Manifest {
  contents = lines_of(text)
  lines = contents.map(content => Line.read(content))
  order = port_order(contents, lines) else fail NoPortOrder {}
  var manifest = Manifest {
    ship: ship_name(lines),
    route: Route(order.names),
    deck_tier: deck_tier_in(lines),
    containers: [],
    skipped: [],
    padded_count: 0,
  }

  var columns = Columns {}, listed_in = Map<Slot, Int>()
  for index, kind in lines {
    line = index + 1
    match kind {
      :cargo(cells) if index != order.at => manifest.add(
        line,
        cells,
        columns,
        edit listed_in,
      ) catch reason {
        manifest.skipped.push(Skipped { line, reason })
      }
      :columns(named) => columns = named
      :ports(_) if index > order.at =>
        manifest.skipped.push(Skipped { line, reason: :second_port_order })
      :deck_tier(none) => manifest.skipped.push(Skipped { line, reason: :bad_deck_tier })
      else => {}
    }
  }

  manifest
}

// The port order needs no label if it comes before the column names and the containers.
fn port_order(contents: [Text], lines: [Line]) -> PortOrder? {
  for at, line in lines {
    if line is :ports(names) and not names.is_empty() { return PortOrder { at, names } }
  }

  at = try lines.find_where(line => line is :cargo(_) | :columns(_))
  if lines[at] is :columns(_) { return none }
  PortOrder { at, names: try unlabeled_ports(contents[at]) }
}

fn ship_name(lines: [Line]) -> Text {
  for line in reverse lines {
    if line is :ship(name) { return name }
  }

  ""
}

fn deck_tier_in(lines: [Line]) -> Tier {
  for line in reverse lines {
    if line is :deck_tier(some(tier)) { return tier }
  }

  usual_deck_tier
}

// A container whose destination isn't on the route is given a call after the last one.
fn Manifest.add(
  edit self,
  line: Size,
  cells: [Text],
  columns: Columns,
  edit listed_in: Map<Slot, Int>,
) fails Reason {
  number = cells.get(columns.number) else fail Reason.too_few_cells
  length = cells.get(columns.length) else fail Reason.too_few_cells
  code = cells.get(columns.slot) else fail Reason.too_few_cells
  destination = cells.get(columns.destination) else fail Reason.too_few_cells
  if number.is_empty() { fail Reason.no_number }
  feet = read_feet(length) else fail Reason.bad_length(length)
  is_short = code.size == 5
  slot = Slot.read(if is_short { "0{code}" } else { code }) catch error {
    fail Reason.bad_slot(code, if is_short { :not_six_digits } else { error })
  }

  if slot.is_on_deck() and slot.tier < @deck_tier {
    fail Reason.below_deck_tier(slot.tier, @deck_tier)
  }

  edit count = listed_in.get_or_insert(slot, 0)
  if count == most_in_one_slot { fail Reason.crowded(slot) }
  count += 1
  if is_short { @padded_count += 1 }
  call = @route.call_for(destination) else @route.ports.size
  @containers.push(Container { number, feet, slot, call, destination, line })
}
