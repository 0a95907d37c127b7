// What's wrong with each container's place in the list.
import ./manifest { Manifest }
import ./stow { Stow }
import ./support { Support, is_unsupported, support_of }

pub type Fault =
  | double_booked(first_other: Size, other_count: Size)
  | unsupported(Support)
  | wrong_bay
  | unknown_port
  | repeated_number(other: Size)

// Gives a list for each container.
pub fn find_faults(manifest: Manifest, stow: Stow) -> List<List<Fault>> {
  claim result.size == stow.size()
  claim every id, faults in result { are_faults_of(faults, manifest, stow, id) }

  firsts = first_with_each_number(stow)
  List.filled_by(stow.size(), id => faults_of(manifest, stow, id, firsts[id]))
}

// The container has each kind of fault just when it should.
pub spec fn are_faults_of(faults: [Fault], manifest: Manifest, stow: Stow, id: Int) -> Bool {
  if not (0 <= id < stow.size()) { return false }
  own = stow.containers[id]
  faults.any(fault => fault is :double_booked(_, _)) == stow.is_double_booked(id)
    and faults.any(fault => fault is :unsupported(_))
      == is_unsupported(stow, own.slot, manifest.floors)
    and faults.has(:wrong_bay) == ((own.feet > 20) == (own.slot.bay % 2 == 1))
    and faults.has(:unknown_port) == (own.call >= manifest.route.ports.size)
    and faults.any(fault => fault is :repeated_number(_))
      == (any earlier in 0..id { have_same_number(stow, earlier, id) })
    and every fault in faults { is_rightly_explained(fault, manifest, stow, id) }
}

// What a fault says about another container, or about the gap below, is true too.
spec fn is_rightly_explained(fault: Fault, manifest: Manifest, stow: Stow, id: Int) -> Bool {
  0 <= id < stow.size() and match fault {
    :double_booked(other, _) =>
      other < stow.size() and other != id and stow.slot(other).overlaps(stow.slot(id))
    :unsupported(support) => support != :firm and support == support_of(stow, id, manifest.floors)
    :repeated_number(other) => other < id and have_same_number(stow, other, id)
    :wrong_bay | :unknown_port => true
  }
}

spec fn have_same_number(stow: Stow, a: Int, b: Int) -> Bool {
  0 <= a < stow.size()
    and 0 <= b < stow.size()
    and stow.containers[a].number.upper_ascii() == stow.containers[b].number.upper_ascii()
}

// For each container, the first that has its number, which is usually itself.
fn first_with_each_number(stow: Stow) -> List<Size> {
  claim result.size == stow.size()
  claim every id, first in result { is_first_with_number(stow, first, id) }

  var firsts = List<Size>(), by_number = Map<Text, Size>()
  for id, container in stow.containers {
    invariant firsts.size == id
    invariant every done, first in firsts { is_first_with_number(stow, first, done) }
    invariant every done, first in firsts {
      by_number.get(stow.containers[done].number.upper_ascii()) == first
    }

    invariant every number, first in by_number {
      first < id
        and stow.containers[first].number.upper_ascii() == number
        and firsts[first] == first
    }

    firsts.push(by_number.get_or_insert(container.number.upper_ascii(), id))
  }

  firsts
}

spec fn is_first_with_number(stow: Stow, first: Int, id: Int) -> Bool {
  first <= id
    and have_same_number(stow, first, id)
    and every earlier in 0..first { not have_same_number(stow, earlier, id) }
}

fn faults_of(manifest: Manifest, stow: Stow, id: Size, first_with_number: Size) -> List<Fault> {
  require id < stow.size()
  proved require is_first_with_number(stow, first_with_number, id)
  claim are_faults_of(result, manifest, stow, id)

  var faults = List<Fault>()
  others = stow.clashes(id).into_list()
  if others.min() is some(other) { faults.push(:double_booked(other, others.size)) }
  support = support_of(stow, id, manifest.floors)
  if support != :firm { faults.push(:unsupported(support)) }
  container = stow.containers[id]
  if (container.feet > 20) != container.slot.is_forty_foot() { faults.push(:wrong_bay) }
  if container.call >= manifest.route.ports.size { faults.push(:unknown_port) }
  if first_with_number != id { faults.push(:repeated_number(first_with_number)) }
  faults
}
