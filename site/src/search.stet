// Finds what someone means by a few typed characters: a slot's code, or part of a container's
// number.
import ./slot { Slot }
import ./stow { Stow }
import ./wording { slot_error }

const most_matches = 8

pub type Match = code(Slot) | container(Size)

// Any valid code is offered, and comes first, whether or not there's a container in its slot. Next
// is a container with just that number.
pub fn matches_for(stow: Stow, typed: Str) -> List<Match> {
  wanted = squeezed(typed)
  var matches = List<Match>()
  if wanted.is_empty() { return matches }
  if six_digit_slot(wanted) is some(slot) { matches.push(:code(slot)) }
  exact = stow.containers.find_where(container => squeezed(container.number) == wanted)
  if exact is some(id) { matches.push(:container(id)) }
  for id, container in stow.containers {
    if matches.size == most_matches { break }
    if id == exact { continue }
    is_start_of_code = wanted.size < 6 and container.slot.code().starts_with(wanted)
    if is_start_of_code or squeezed(container.number).contains(wanted) {
      matches.push(:container(id))
    }
  }

  matches
}

pub fn why_no_match(typed: Str) -> Text {
  wanted = squeezed(typed)
  if wanted.bytes.all(byte => byte.is_digit()) {
    _ = Slot.read(wanted) catch error { return slot_error(error) }
  }

  "No container has that in its number."
}

// Unlike a list's, a typed code gets no leading zero, since five digits may be the start of six.
fn six_digit_slot(code: Str) -> Slot? {
  Slot.read(code) catch _ { return none }
}

// People write a slot as 14-02-82, and a container as MRLU 204691 1.
fn squeezed(text: Str) -> Text {
  text.upper_ascii().replace(" ", "").replace("-", "").replace(".", "").replace("/", "")
}
