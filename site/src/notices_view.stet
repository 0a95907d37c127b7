// The notices above the figures, which say what was left out of a list or assumed about it.
import ./desk
import ./intake
import ./skipped { Skipped }
import ./unknown_ports { UnknownPort, unknown_ports }
import ./wording { skip_reason }

const most_lines_listed = 5
const most_ports_named = 5

pub view ReadingNotices() {
  manifest = desk.plan.manifest

  if not manifest.skipped.is_empty() {
    <div class="notice unread" role="alert">
      <div>
        <b>
          "The drawings and counts leave out {manifest.skipped.size.with_noun("line", "lines")} that couldn't be read."
        </b>
        <SkippedLines skipped={manifest.skipped}/>
      </div>
      <button on.click={intake.open_editor(desk.list)}>"Correct the list"</button>
    </div>
  }
  <UnknownPorts ports={unknown_ports(manifest)}/>
  if manifest.repeats.first() is some(line) {
    <p class="notice">
      "{manifest.repeats.size.with_noun("line repeats", "lines repeat")} what's already listed, and each box is counted once. The first repeat is on line {line}."
    </p>
  }
  if manifest.padded_count > 0 {
    <p class="notice">
      "A leading zero was added to {manifest.padded_count.with_noun("slot", "slots")} with only five digits, since spreadsheets drop it."
    </p>
  }
  if manifest.is_singapore_added {
    <p class="notice">
      "Singapore isn't in the port order, but the list has cargo for it, so it was put first."
    </p>
  }
  if not manifest.route.starts_at_singapore() {
    <p class="notice">
      "Singapore isn't in the port order, so the ship is taken to be at {manifest.route.ports[0].name}."
    </p>
  }
  if not manifest.route.passed.is_empty() {
    <p class="notice">
      "The ship has already left {manifest.route.passed.join(", ")}. Any boxes for there stay aboard until it comes round again."
    </p>
  }
}

pub view SkippedLines(skipped: [Skipped]) {
  if skipped.is_empty() { return }
  <ul class="skipped">
    for bad in skipped[..min(skipped.size, most_lines_listed)] key bad.line {
      <li><b>"Line {bad.line}: "</b> {skip_reason(bad.reason)}</li>
    }
    if skipped.size > most_lines_listed { <li>"And {skipped.size - most_lines_listed} more."</li> }
  </ul>
}

view UnknownPorts(ports: [UnknownPort]) {
  if ports.is_empty() { return }

  count = ports.sum(unknown => unknown.box_count)

  <div class="notice unknown-ports" role="alert">
    <div>
      <b>
        "{count.with_noun("box has", "boxes have")} an unknown port, and {if count == 1 { "is" } else { "are" }} taken to stay aboard."
      </b>
      <ul>
        for unknown in ports[..min(ports.size, most_ports_named)] key unknown.name {
          <li>
            <b>
              if unknown.name.is_empty() { "No destination: " } else { "“{unknown.name}”: " }
            </b>
            {unknown.box_count.with_noun("box", "boxes")}
          </li>
        }
        if ports.size > most_ports_named { <li>"And {ports.size - most_ports_named} more."</li> }
      </ul>
    </div>
    <button on.click={intake.open_editor(desk.list)}>"Correct the list"</button>
  </div>
}
