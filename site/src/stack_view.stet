// The selected container's row from the side, where its lifts can be played through.
import icons { Icon }
import ./box_view { BoxShape, Ring, box_height }
import ./desk
import ./look { look_of }
import ./slot { Bay, Row, Slot, Tier, lowest_deck_tier }
import ./stack { Stack, stack_around }

const bay_length = 46
const margin = 20
const hatch_gap = 10
const time_per_lift = 650ms

fn left_of(stack: Stack, bay: Int) -> Int { margin + (bay - stack.first_bay) / 2 * bay_length }

fn top_of(stack: Stack, tier: Tier) -> Int {
  is_under_hatch = tier < lowest_deck_tier <= stack.tiers[0]
  4
    + stack.tiers.count(other => other > tier) * box_height
    + (if is_under_hatch { hatch_gap } else { 0 })
}

fn length_of(slot: Slot) -> Int {
  if slot.is_forty_foot() { 2 * bay_length } else { bay_length }
}

pub view StackSide(id: Size) {
  // How many boxes the crane has taken away so far. The selected one goes last.
  var lifted_count = 0
  var is_playing = false
  live lifts = desk.dig?.lifts else []
  live stack = stack_around(desk.plan.stow, desk.frame, id, @lifts)

  // A task stops when its view goes. An action would carry on, with an id from the old list.
  task play {
    run while @is_playing

    for count in 1..=@lifts.size + 1 {
      // A lift in another row isn't in this picture, so there's nothing to wait for.
      if @lifts.get(count - 1) is some(lift) and not @stack.ids.has(lift) { continue }
      @lifted_count = count
      await sleep(time_per_lift)
    }

    await sleep(time_per_lift)
    (@lifted_count, @is_playing) = (0, false)
  }

  own = desk.plan.stow.slot(id)
  width = max(left_of(@stack, @stack.last_bay) + bay_length, margin + 2 * bay_length) + 4
  height = top_of(@stack, @stack.tiers[@stack.tiers.size - 1]) + box_height + 16

  <figure class="stack-side">
    <svg
      viewBox="0 0 {width} {height}"
      role="img"
      aria-label="Row {own.row.zero_pad(2)} from the side"
    >
      <Axes stack={@stack} height={height}/>
      for bay in Int(@stack.first_bay)..=@stack.last_bay by 2 {
        <Ground stack={@stack} bay={bay} row={own.row}/>
      }
      for other in @stack.ids {
        slot = desk.plan.stow.slot(other)
        turn = if other == id { some(@lifts.size + 1) } else { desk.turn_of(other) }
        <g class="hoist" class.lifted={turn is some(number) and number <= @lifted_count}>
          <g transform="translate({left_of(@stack, slot.fore_bay())} {top_of(@stack, slot.tier)})">
            <BoxShape
              look={look_of(desk.plan, desk.call, other)}
              width={length_of(slot)}
              note="{desk.plan.stow.containers[other].feet}′"
              lift={desk.turn_of(other)}
            />
          </g>
        </g>
      }
      <Ring
        x={left_of(@stack, own.fore_bay())}
        y={top_of(@stack, own.tier)}
        width={length_of(own)}
      />
    </svg>
    <figcaption>"Row {own.row.zero_pad(2)} from the side"</figcaption>
    if not @lifts.is_empty() {
      <button class="small" on.click={@is_playing = true}>
        <Icon name={icons.play}/>"Play the lifts"
      </button>
    }
  </figure>
}

view Axes(stack: Stack, height: Int) {
  for tier in stack.tiers {
    <text x="8" y={top_of(stack, tier) + 22}>{tier.zero_pad(2)}</text>
  }
  for bay in Int(stack.first_bay)..=stack.last_bay by 2 {
    <text x={left_of(stack, bay) + bay_length / 2} y={height - 2}>{bay.zero_pad(2)}</text>
  }
}

// The hatch cover, and any step in the hull, under one odd bay of the row.
view Ground(stack: Stack, bay: Bay, row: Row) {
  for tier in stack.tiers.reversed() {
    (left, top) = (left_of(stack, bay), top_of(stack, tier))
    floor = desk.plan.manifest.floors.under(Slot { bay, row, tier })
    if tier < floor {
      <rect class="step" x={left} y={top} width={bay_length} height={box_height}/>
    } else if tier == floor and tier >= lowest_deck_tier {
      <rect class="hatch" x={left} y={top + box_height + 2} width={bay_length} height="3"/>
    }
  }
}
