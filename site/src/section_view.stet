// The cross sections of the chosen bay, as they're seen from astern.
import icons { Icon }
import ./box_view { BoxShape, Legend, Ring, box_height }
import ./desk
import ./frame { Frame }
import ./hull { deck_ledges, steps_in }
import ./look { color_of, look_of, staying_colors }
import ./slot { Bay, Row, Slot, Tier, lowest_deck_tier }
import ./wording { cover_name }

const box_width = 40

// Room for the numbers of the rows and tiers, and for the hull.
const margin = 26
const hatch_gap = 12

pub view BayPanel() {
  <section class="panel" aria-label="Cross sections">
    <header>
      <h2>{desk.group.name()}</h2>
      <p class="muted">"Seen from astern, with port on the left"</p>
      <button
        class="icon"
        aria-label="Previous bay"
        disabled={desk.group_index == 0}
        on.click={desk.show_group(desk.group_index - 1)}
      >
        <Icon name={icons.chevron_left}/>
      </button>
      <button
        class="icon"
        aria-label="Next bay"
        disabled={desk.group_index + 1 == desk.frame.groups.size}
        on.click={desk.show_group(desk.group_index + 1)}
      >
        <Icon name={icons.chevron_right}/>
      </button>
    </header>
    <div class="sections" class.broad={desk.frame.rows.size > 14}>
      for half, bay in desk.group.bays key half {
        <figure>
          <Section bay={bay}/>
          <figcaption>
            <b>"Bay {bay.zero_pad(2)}"</b>
            if desk.group.bays.size == 2 {
              if half == 0 { " forward half" } else { " aft half" }
            }
          </figcaption>
        </figure>
      }
    </div>
    <Legend
      color={color_of(desk.plan, desk.call.index)}
      staying={staying_colors(desk.plan, desk.call.index)}
      has_covers={not desk.plan.stow.covers.all.is_empty()}
    />
  </section>
}

fn left_of(frame: Frame, row: Int) -> Int { margin + frame.column(row) * box_width }

fn top_of(frame: Frame, tier: Tier) -> Int {
  level = frame.level(tier)
  margin + level * box_height + (if level < frame.deck_height { 0 } else { hatch_gap })
}

view Section(bay: Bay) {
  live width = desk.frame.rows.size * box_width + 2 * margin
  live height = desk.frame.tiers.size * box_height + hatch_gap + 2 * margin

  // Where the selection's row and tier are in this section.
  live cursor = Slot { ..desk.selected.slot, bay }

  fn move(right: Int, down: Int) {
    start = if desk.frame.has_place_for(@cursor) { @cursor } else { desk.frame.places_in(bay)[0] }
    desk.select_place(desk.frame.beside(start, right, down) else start)
  }

  <svg
    class="section"
    viewBox="0 0 {@width} {@height}"
    style.max-height="{max(@height, 380)}px"
    role="application"
    aria-label="Cross section of bay {bay.zero_pad(2)}. The arrow keys select a slot."
    tabindex="0"
    on.keydown.left.prevent={move(-1, 0)}
    on.keydown.right.prevent={move(1, 0)}
    on.keydown.up.prevent={move(0, -1)}
    on.keydown.down.prevent={move(0, 1)}
  >
    <Hull bay={bay} width={@width} height={@height}/>
    for row in desk.frame.rows {
      <text class="axis row-number" x={left_of(desk.frame, row) + box_width / 2} y={margin - 7}>
        {row.zero_pad(2)}
      </text>
    }
    for tier in desk.frame.tiers {
      <text class="axis tier-number" x="8" y={top_of(desk.frame, tier) + 22}>
        {tier.zero_pad(2)}
      </text>
    }
    for place in desk.frame.places_in(bay) key (place.row, place.tier) { <Cell place={place}/> }
    if desk.selected.slot.fills(bay) and desk.frame.has_place_for(@cursor) {
      <Ring
        x={left_of(desk.frame, @cursor.row)}
        y={top_of(desk.frame, @cursor.tier)}
        width={box_width}
      />
    }
  </svg>
}

view Hull(bay: Bay, width: Int, height: Int) {
  deck = margin + desk.frame.deck_height * box_height + 2
  hold_left = left_of(desk.frame, desk.frame.hold_rows[0]) - 2
  hold_width = desk.frame.hold_rows.size * box_width + 4
  (left, right, keel) = (margin - 8, width - margin + 8, height - 8)

  <path
    class="hull"
    d="M{left} {deck + 4}V{keel - 30}q0 30 30 30H{right - 30}q30 0 30-30V{deck + 4}z"
  />
  <rect
    class="hold"
    x={hold_left}
    y={deck}
    width={hold_width}
    height={height - margin - deck + 2}
    rx="3"
  />
  <Steps bay={bay}/>
  if desk.plan.stow.covers.all.is_empty() {
    <Hatch bay={bay} rows={Set.of(desk.frame.hold_rows)} overhang={5}/>
  } else {
    // This shows where the list gives no cover.
    <path class="deck-line" d="M{hold_left} {deck + 5}h{hold_width}"/>
    <HatchCovers bay={bay}/>
  }
}

view HatchCovers(bay: Bay) {
  for index, cover in desk.plan.stow.covers.all key index {
    if not cover.reaches(bay) { continue }
    <g class="cover" class.to-open={desk.call.covers_to_open.has(Size(index))}>
      <title>{cover_name(cover)}</title>
      <Hatch bay={bay} rows={cover.rows} overhang={-3}/>
    </g>
  }
}

view Steps(bay: Bay) {
  for step in steps_in(desk.frame, desk.plan.manifest.floors, bay) key (step.first, step.tier) {
    // A raised deck leaves room for its hatch cover, as the main one does.
    (gap, overlap) = if step.tier >= lowest_deck_tier { (6, 7) } else { (0, 3) }
    top = top_of(desk.frame, step.tier) + box_height + gap
    bottom = top_of(desk.frame, desk.frame.lowest_under(step.tier)) + box_height + overlap
    <rect
      class="step"
      x={left_of(desk.frame, step.first) - 1}
      y={top}
      width={step.width * box_width + 2}
      height={bottom - top}
    />
  }
}

// It reaches `overhang` past its outer rows.
view Hatch(bay: Bay, rows: Set<Row>, overhang: Int) {
  for piece in deck_ledges(desk.frame, desk.plan.manifest.floors, bay, rows) key piece.first {
    <rect
      class="hatch"
      x={left_of(desk.frame, piece.first) - overhang}
      y={top_of(desk.frame, piece.tier) + box_height + 1}
      width={piece.width * box_width + 2 * overhang}
      height={hatch_gap - 4}
      rx="2"
    />
  }
}

view Cell(place: Slot) {
  live occupants = desk.plan.stow.occupants(place)
  live shown = desk.box_in(place)

  <g
    class="cell"
    role="presentation"
    data-slot={place.code()}
    transform="translate({left_of(desk.frame, place.row)} {top_of(desk.frame, place.tier)})"
    on.click={desk.select_place(place)}
  >
    if @shown is some(id) {
      feet = desk.plan.stow.containers[id].feet
      note = if @occupants.size > 1 { "{@occupants.size} boxes" } else { "{feet}′" }
      <BoxShape
        look={look_of(desk.plan, desk.call, id)}
        width={box_width}
        note={note}
        lift={desk.turn_of(id)}
      />
    } else if place.tier < desk.plan.manifest.floors.under(place) {
      <rect class="solid" width={box_width} height={box_height}/>
    } else {
      <rect class="vacant" x="2" y="2" width={box_width - 4} height={box_height - 4} rx="3"/>
    }
  </g>
}
