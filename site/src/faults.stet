// What's wrong with each container's place in the list.
import ./manifest { Manifest }
import ./slot { Tier }
import ./stow { Stow }
import ./support { Support, support_of }

pub type Fault =
  | double_booked(first_other: Size, other_count: Size)
  | unsupported(Support)
  | wrong_bay
  | unknown_port
  | repeated_number(other: Size)

// Gives a list for each container.
pub fn find_faults(manifest: Manifest, stow: Stow) -> List<List<Fault>> {
  var faults = List.filled_by(stow.size(), id => placing_faults(stow, id, manifest.deck_tier))
  var first_with_number = Map<Text, Size>()
  for id, container in stow.containers {
    if container.call >= manifest.route.ports.size { faults[id].push(:unknown_port) }
    first = copy first_with_number.get_or_insert(container.number.upper_ascii(), id)
    if first != id { faults[id].push(:repeated_number(first)) }
  }

  faults
}

fn placing_faults(stow: Stow, id: Size, deck_tier: Tier) -> List<Fault> {
  require id < stow.size()
  claim result.any(fault => fault is :double_booked(_, _))
    == any other in 0..stow.size() { other != id and stow.slot(other).overlaps(stow.slot(id)) }
  claim result.any(fault => fault is :unsupported(_)) == (support_of(stow, id, deck_tier) != :firm)

  var faults = List<Fault>()
  others = stow.clashes(id).into_list()
  if others.min() is some(other) { faults.push(:double_booked(other, others.size)) }
  support = support_of(stow, id, deck_tier)
  if support != :firm { faults.push(:unsupported(support)) }
  container = stow.containers[id]
  if (container.feet > 20) != container.slot.is_forty_foot() { faults.push(:wrong_bay) }
  faults
}
