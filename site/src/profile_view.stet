// The side view of the whole ship, from which a bay is chosen.
import ./box_view { FaultMark }
import ./desk
import ./look { color_of, stage_at }
import ./profile { GroupProfile, profile_of }

const drawing_width = 1000

// The bow and the stern each take this much, and the bays share the rest.
const end_length = 70
const longest_bay = 54
const cargo_top = 22
const cargo_height = 92
const keel = cargo_top + cargo_height + 10

// Where things are in the drawing, for one ship.
data Scale { left: Int, right: Int, bay_length: Int, tier_height: F64, deck: F64 }

live scale = fit_ship(
  desk.frame.groups.sum(group => group.bays.size),
  desk.frame.tiers.size,
  desk.frame.deck_height,
)

fn fit_ship(bay_count: Int, tier_count: Int, deck_height: Int) -> Scale {
  bay_length = min(longest_bay, (drawing_width - 2 * end_length) / bay_count)
  left = (drawing_width - bay_length * bay_count) / 2
  tier_height = F64(cargo_height) / F64(tier_count)
  Scale {
    left,
    right: left + bay_length * bay_count,
    bay_length,
    tier_height,
    deck: F64(cargo_top) + tier_height * F64(deck_height) + 1.0,
  }
}

pub view Profile() {
  live profiles = profile_of(desk.plan, desk.frame, desk.call)

  <div class="profile">
    <svg viewBox="0 0 {drawing_width} {keel + 28}" role="group" aria-label="The ship from the side">
      <Ship/>
      for index, profile in @profiles key index { <Column index={index} profile={profile}/> }
    </svg>
  </div>
}

view Ship() {
  (left, right, deck) = (@scale.left, @scale.right, @scale.deck)

  <g aria-hidden="true">
    <path class="house" d="M{right + 8} {deck}v-38h-4v-9h14v-10h2v10h14v47z"/>
    <path
      class="windows"
      d="M{right + 7} {deck - 42.5}h24M{right + 12} {deck - 29.0}h19M{right + 12} {deck - 19.0}h19"
    />
    <path class="funnel" d="M{right + 39} {deck}v-34l13 3v31z"/>
    <path
      class="hull"
      d="M{left - 66} {deck - 12.0}h44l12 12H{right + 62}V{keel - 24}L{right + 14} {keel}H{left - 44}c-14 0-14-14 0-15q10-3-22 {deck - F64(keel) + 3.0}z"
    />
    <rect class="sea" x="0" y={keel - 6} width={drawing_width} height="34" rx="6"/>
    <text class="end" x={left - 32} y={keel + 19}>"Bow"</text>
    <text class="end" x={right + 34} y={keel + 19}>"Stern"</text>
  </g>
}

view Column(index: Size, profile: GroupProfile) {
  left = @scale.left + (profile.group.bays[0] - 1) / 2 * @scale.bay_length
  width = profile.group.bays.size * @scale.bay_length

  <g
    class="column"
    transform="translate({left} 0)"
    role="button"
    tabindex="0"
    aria-label={describe(profile)}
    aria-pressed={index == desk.group_index}
    on.click={desk.show_group(index)}
    on.keydown.enter={desk.show_group(index)}
    on.keydown.space.prevent={desk.show_group(index)}
  >
    <rect class="spot" x="0" y="1" width={width} height={keel + 26} rx="6"/>
    <Blocks profile={profile}/>
    <Marks profile={profile} middle={width / 2}/>
    <text class="label" x={width / 2} y={keel + 19}>
      <tspan class="number">{profile.group.number().zero_pad(2)}</tspan>
      if width > 80 and profile.leaving_count > 0 { " · {profile.leaving_count} off" }
    </text>
  </g>
}

fn describe(profile: GroupProfile) -> Text {
  counts = "{profile.leaving_count} off, {profile.buried_count} buried, {profile.faulty_count} with problems"
  "{profile.group.name()}: {counts}"
}

view Blocks(profile: GroupProfile) {
  length = @scale.bay_length - 2

  for block in profile.blocks key (block.tier, block.half) {
    level = desk.frame.level(block.tier)
    hatch = if level < desk.frame.deck_height { 0.0 } else { 4.0 }
    <rect
      class="block"
      data-color={color_of(desk.plan, block.call)}
      data-stage={stage_at(block.call, desk.call.index).name}
      x={block.half * length + 3}
      y={F64(cargo_top) + F64(level) * @scale.tier_height + hatch}
      width={block.span * length - 2}
      height={@scale.tier_height * 0.84}
      rx="1"
    />
  }
}

// The same two marks as on the boxes, over a bay that has any such box.
view Marks(profile: GroupProfile, middle: Int) {
  (has_buried, has_faults) = (profile.buried_count > 0, profile.faulty_count > 0)
  shift = if has_buried and has_faults { 8 } else { 0 }

  if has_buried {
    <g
      class="buried"
      data-color={color_of(desk.plan, desk.call.index)}
      data-stage="leaving"
      transform="translate({middle - shift - 6} 6)"
    >
      <rect width="12" height="12" rx="1.5"/>
      <path d="M1.5 1.5h7l-7 7z"/>
    </g>
  }
  if has_faults { <FaultMark x={middle + shift} y={12}/> }
}
