import ./covers { Covers }
import ./helpers { at }
import ./stow { Container }

test "a container's whole number finds it first, whatever else is aboard" (numbers: List<u8>) {
  slot = at("010182")
  stow = Stow(
    numbers.map(number => Container { number: "C{number}", feet: 20, slot, call: 0 }),
    Covers(),
  )
  for number in numbers {
    matches = matches_for(stow, "c {number}")
    expect matches.first() is some(:container(id)) and numbers[id] == number
    expect matches.size <= 8 and Set.of(matches).size == matches.size
  }
}
