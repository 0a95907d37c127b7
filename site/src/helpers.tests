import ./covers { Covers }
import ./manifest { Manifest }
import ./plan { Plan }
import ./skipped { Reason }
import ./slot { Slot }
import ./stow { Container, Stow }

pub fn at(code: Str) -> Slot {
  Slot.read(code) catch _ { panic("that isn't a slot") }
}

// Each box is a slot and the call at which it comes off.
pub fn stow_of(boxes: [(Str, Size)], cover_lines: Str = "") -> Stow {
  Stow(boxes.map(((code, call)) => container_at(at(code), call)), covers_of(cover_lines))
}

fn covers_of(lines: Str) -> Covers { plan_of([lines]).manifest.covers }

fn container_at(slot: Slot, call: Size) -> Container {
  Container { number: slot.code(), feet: if slot.is_forty_foot() { 40 } else { 20 }, slot, call }
}

pub fn in_order(ids: Set<Size>) -> List<Size> { ids.keys().sorted() }

// A box on a ship so small that generated ones often touch. Its three lowest levels are the hold.
pub data SmallBox { bay: SmallBay, row: SmallRow, level: SmallLevel, call: SmallCall }
pub type SmallBay = Int where 1 <= it <= 7
pub type SmallRow = Int where 0 <= it <= 1
pub type SmallLevel = Int where 0 <= it <= 5
pub type SmallCall = Int where 0 <= it <= 2

pub fn SmallBox.slot(self) -> Slot {
  Slot { bay: @bay, row: @row, tier: [2, 4, 6, 82, 84, 86][@level] }
}

// The odd bays that it fills, worked out without the code under test.
pub fn SmallBox.odd_bays(self) -> List<Int> {
  if @bay % 2 == 0 { [@bay - 1, @bay + 1] } else { [@bay] }
}

pub fn SmallBox.is_in_line_with(self, other: SmallBox) -> Bool {
  @row == other.row and @odd_bays().any(bay => other.odd_bays().has(bay))
}

pub fn small_stow(boxes: [SmallBox], cover_lines: Str = "") -> Stow {
  Stow(boxes.map(box => container_at(box.slot(), box.call)), covers_of(cover_lines))
}

pub const two_ports = "Ports: Singapore, Colombo"
pub const two_boxes = ["A,40,020182,Singapore", "B,40,020184,Colombo"]

// The top of a sheet whose last column is ignored, down to its first box.
pub const sheet_top = "Container,Length,Slot,Destination,Remarks\nA,40,020182,Singapore,"

// A plan for these lines, on a ship that calls at Singapore, Colombo and Jeddah.
pub fn plan_of(lines: [Str]) -> Plan {
  Plan(Manifest.read(list_of(lines)) catch _ { panic("the list has its ports") })
}

pub fn list_of(lines: [Str]) -> Text { "Ports: Singapore, Colombo, Jeddah\n{lines.join("\n")}" }

pub const ports_line = "Ports: Singapore, Port Klang, Colombo\n"
pub const with_remarks = "Container,Length,Slot,POD,Remarks\n"

// Each container's number, length, slot and call.
pub fn summary(text: Str) -> List<Text> {
  Manifest.read(text).containers.map(box => "{box.number} {box.feet} {box.slot.code()} {box.call}")
}

pub fn ports_of(text: Str) -> Text {
  Manifest.read(text).route.ports.map(stop => stop.name).join("|")
}

// Why any of these lines are left out, when they follow `ports_line`.
pub fn reasons(lines: Str) -> List<Reason> {
  Manifest.read(ports_line + lines).skipped.map(skipped => skipped.reason)
}

// The numbers of those lines, where `ports_line` is the first.
pub fn reported(lines: Str) -> List<Size> {
  Manifest.read(ports_line + lines).skipped.map(bad => bad.line)
}
