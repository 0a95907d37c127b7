// A container as it's drawn inside an <svg>, and the key to its marks.
import ./look { Look }

pub const box_height = 36

// `note` is the small print under the port's code. `lift` is its turn, if it's over the selected
// box.
pub view BoxShape(look: Look, width: Int, note: Str = "", lift: Int? = none) {
  <g class="box" data-color={look.color} data-stage={look.stage.name} class.faulty={look.has_fault}>
    <rect class="body" x="1.5" y="1.5" width={width - 3} height={box_height - 3} rx="3"/>
    if look.is_extra_move {
      <rect class="stripes" x="1.5" y="1.5" width={width - 3} height={box_height - 3} rx="3"/>
    }
    if lift is some(turn) {
      <g class="lift" transform="translate({width / 2} {box_height / 2})">
        <circle r={if turn < 100 { 10 } else { 15 }}/>
        <text y="4.5">{turn}</text>
      </g>
    } else {
      <text class="code" x={width / 2} y="18">{look.code}</text>
      <text class="note" x={width / 2} y="28">{note}</text>
    }
    if look.is_buried { <path class="buried" d="M3.5 3.5h10l-10 10z"/> }
    if look.has_fault { <FaultMark x={width - 5} y={5}/> }
  </g>
}

pub view FaultMark(x: Int, y: Int) {
  <g class="fault" transform="translate({x} {y})">
    <circle r="6"/>
    <path d="M0-3v3.2M0 2.9v.1"/>
  </g>
}

// Goes round the selected box or slot. It's drawn last, so that no neighbor covers it.
pub view Ring(x: Int, y: Int, width: Int) {
  <g class="ring" transform="translate({x} {y})">
    <rect class="halo" x="-1" y="-1" width={width + 2} height={box_height + 2} rx="5"/>
    <rect x="-1" y="-1" width={width + 2} height={box_height + 2} rx="5"/>
  </g>
}

const plain = Look {
  color: none,
  code: "",
  stage: :staying,
  is_buried: false,
  is_extra_move: false,
  has_fault: false,
}

// `color` is that of the port where the ship is, and `staying` has those of later ones.
pub view Legend(color: Int?, staying: [Int], has_covers: Bool) {
  <ul class="legend" aria-label="Key">
    <Sample look={Look { ..plain, color, stage: :leaving }} label="Coming off"/>
    <Sample look={Look { ..plain, color, stage: :leaving, is_buried: true }} label="Buried"/>
    <li class="staying">
      for later in staying { <Swatch look={Look { ..plain, color: later }}/> }
      "Stays aboard, in its port's color"
    </li>
    <Sample look={Look { ..plain, is_extra_move: true }} label="Lift and reload"/>
    <Sample look={Look { ..plain, has_fault: true }} label="Problem"/>
    <Sample look={plain} lift={1} label="Order of lifts"/>
    if has_covers {
      <li>
        <svg viewBox="0 0 40 {box_height}" aria-hidden="true">
          <rect class="open-hatch" x="2" y="12" width="36" height="12" rx="3"/>
        </svg>
        "Cover to open"
      </li>
    }
  </ul>
}

view Sample(look: Look, label: Str, lift: Int? = none) {
  <li><Swatch look={look} lift={lift}/>{label}</li>
}

view Swatch(look: Look, lift: Int? = none) {
  <svg viewBox="0 0 40 {box_height}" aria-hidden="true">
    <BoxShape look={look} width={40} lift={lift}/>
  </svg>
}

// Every drawing on the page refers to this one pattern.
pub view Patterns() {
  <svg class="patterns" aria-hidden="true">
    <pattern
      id="stripes"
      width="7"
      height="7"
      patternUnits="userSpaceOnUse"
      patternTransform="rotate(45)"
    >
      <rect width="2.5" height="7"/>
    </pattern>
  </svg>
}
