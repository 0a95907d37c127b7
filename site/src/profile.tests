import ./helpers { plan_of }

fn blocks_at(call: Size, lines: [Str]) -> List<Block> {
  plan = plan_of(lines)
  profile_of(
    plan,
    Frame(plan.stow.containers, plan.manifest.floors, plan.stow.covers),
    plan.calls[call],
  )[0].blocks
}

test "a tier takes the color of its soonest port, among the boxes still aboard" {
  lines = ["A,40,020182,Jeddah", "B,40,020282,Colombo", "C,20,030382,Singapore"]
  expect blocks_at(0, lines) == [
    Block { tier: 82, half: 0, span: 1, call: 1 },
    Block { tier: 82, half: 1, span: 1, call: 0 },
  ]
  expect blocks_at(1, lines) == [Block { tier: 82, half: 0, span: 2, call: 1 }]
  expect blocks_at(2, lines) == [Block { tier: 82, half: 0, span: 2, call: 2 }]
}

test "two twenty-footers stay two blocks" {
  expect blocks_at(0, ["A,20,010102,Jeddah", "B,20,030102,Jeddah"]).map(block => block.span)
    == [1, 1]
}
