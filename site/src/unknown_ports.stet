// The destinations that the ship doesn't call at, whose boxes would be carried on.
import ./manifest { Manifest }
import ./route { is_same_port, key_for }
import ./stow { Container }

// `name` is as the list first spells it, and is empty for the boxes that have no destination.
pub data UnknownPort { name: Text, box_count: Int }

// Those with the most boxes come first, and ties are in the list's order.
pub fn unknown_ports(manifest: Manifest) -> List<UnknownPort> {
  claim result.sum(unknown => unknown.box_count)
    == manifest.containers.count(box => not manifest.route.calls_at(box.destination))
  claim every unknown in result {
    not manifest.route.calls_at(unknown.name)
      and unknown.box_count == count_for(manifest.containers, unknown.name)
  }

  claim every at in 1..result.size { result[at - 1].box_count >= result[at].box_count }

  var by_key = Map<Text, UnknownPort>()
  for id, box in manifest.containers {
    spec done = manifest.containers[..id]

    invariant by_key.values().sum(unknown => unknown.box_count)
      == done.count(other => not manifest.route.calls_at(other.destination))
    invariant every key, unknown in by_key {
      key == key_for(unknown.name)
        and not manifest.route.calls_at(unknown.name)
        and unknown.box_count == count_for(done, unknown.name)
    }

    invariant every other in done {
      manifest.route.calls_at(other.destination) or by_key.has(key_for(other.destination))
    }

    if box.call < manifest.route.ports.size { continue }
    prove every key, unknown in by_key {
      is_same_port(box.destination, unknown.name) == (key == key_for(box.destination))
    }

    prove by_key.has(key_for(box.destination)) or count_for(done, box.destination) == 0
    first = UnknownPort { name: box.destination, box_count: 0 }
    by_key.get_or_insert(key_for(box.destination), first).box_count += 1
  }

  by_key.values().sorted_by(unknown => -unknown.box_count)
}

spec fn count_for(containers: [Container], name: Str) -> Int {
  containers.count(box => is_same_port(box.destination, name))
}
