import ./floors { Floor }
import ./helpers { stow_of }

// The support of the first of these boxes, on a ship whose deck starts at tier 82.
fn first_of(codes: [Str], floors: List<Floor> = []) -> Support {
  support_of(stow_of(codes.map(code => (code, Size(0)))), 0, Floors(82, floors))
}

expect first_of(["060102"]) == :firm
expect first_of(["060182"]) == :firm
expect first_of(["060104", "060102"]) == :firm
expect first_of(["060184", "050182", "070182"]) == :firm
expect first_of(["050184", "050182"]) == :firm

expect first_of(["060104"]) == :floating
expect first_of(["060186", "060182"]) == :floating
expect first_of(["060184", "060382", "100182", "060186"]) == :floating
expect first_of(["050184", "070182"]) == :floating

expect first_of(["060184", "050182"]) == :overhanging(7)
expect first_of(["060184", "070182"]) == :overhanging(5)
expect first_of(["060184", "040182"]) == :overhanging(7)

expect first_of(["050184", "060182"]) == :mid_roof
expect first_of(["070184", "060182"]) == :mid_roof
expect first_of(["040184", "020182", "060182"]) == :mid_roof

test "a ship's deck may start at another tier" {
  stow = stow_of([("060180", 0), ("060382", 0)])
  expect support_of(stow, 0, Floors(80, [])) == :firm
  expect support_of(stow, 1, Floors(80, [])) == :floating
}

// A step up to tier 04 in row 01 of this bay.
fn step_in(bay: Bay) -> List<Floor> { [Floor { bays: Set.of([bay]), rows: Set.of([1]), tier: 4 }] }

test "each end stands on its own bay's floor, or on a box" {
  expect first_of(["060104"], step_in(6)) == :firm
  expect first_of(["060104", "070102"], step_in(5)) == :firm
  expect first_of(["060104", "050102"], step_in(7)) == :firm
  expect first_of(["060104"], step_in(5)) == :overhanging(7)
  expect first_of(["060104"], step_in(7)) == :overhanging(5)
  expect first_of(["060104", "080102"], step_in(5)) == :mid_roof
  expect first_of(["060106"], step_in(6)) == :floating
  expect first_of(["060304"], step_in(6)) == :floating
}
