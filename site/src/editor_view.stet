// The dialog in which a list is pasted or corrected, and the notices about how it was read.
import browser
import extra/code_view { CodeField, Mark }
import widgets/dialog
import ./cells { lines_of }
import ./desk
import ./intake
import ./manifest { Manifest }
import ./plan { sample_list }
import ./skipped { Skipped }
import ./unknown_ports { UnknownPort, unknown_ports }
import ./wording { skip_reason }

const most_lines_listed = 5
const most_ports_named = 5

pub view Editor(initial: Text) {
  var draft = initial
  live manifest = try_reading(@draft)
  live skipped = @manifest?.skipped else []
  live count = @manifest?.containers.size else 0

  // router.ask_before_leaving would bring in the router, which takes over the page's scrolling.
  task ask_before_leaving {
    window.on_beforeunload(leaving => {
      if @draft != initial { leaving.prevent_default() }
    })
  }

  fn fill_in_sample() {
    if await intake.may_discard(@draft) { @draft = sample_list }
  }

  <dialog.AlertDialog
    class="editor"
    aria-label="Edit the list"
    on.close={intake.abandon_draft(@draft)}
    on.drop={intake.open_files(event.files, draft: @draft)}
  >
    <h2>"Stowage list"</h2>
    <p class="muted">
      "Start with the port order, as in " <code>"Ports: Singapore, Colombo, Rotterdam"</code>
      ". Then give each container a line with its number, length, slot and destination, as in "
      <code>"MRLU2046911, 40, 140282, Colombo"</code> ". You can paste from a spreadsheet."
    </p>
    <div on.mount={leave_tab_to_browser(element)}>
      <CodeField
        aria-label="List"
        autofocus
        value={edit @draft}
        marks={marks_for(@draft, @skipped)}
      />
    </div>
    <div class="verdict" role="status">
      if @manifest is some(manifest) {
        <p>
          "{@count.with_noun("container", "containers")} and {manifest.route.ports.size.with_noun("port", "ports")}"
        </p>
        <SkippedLines skipped={@skipped}/>
      } else {
        <p class="danger">"The list needs a port order at its top."</p>
      }
    </div>
    <footer>
      <button class="ghost" on.click={await fill_in_sample()}>"Fill in the sample"</button>
      <button on.click={intake.abandon_draft(@draft)}>"Cancel"</button>
      <button class="primary" disabled={@count == 0} on.click={intake.save_draft(@draft)}>
        "Read this list"
      </button>
    </footer>
  </dialog.AlertDialog>
}

// The code field would take Tab for indenting, so the key is stopped on its way there. The browser
// still moves the focus.
fn leave_tab_to_browser(around_field: HTMLElement) {
  around_field.on_keydown(
    press => if press.key == "Tab" { press.stop_propagation() },
    capture: true,
  )
}

fn try_reading(text: Str) -> Manifest? {
  Manifest.read(text) catch _ { return none }
}

fn marks_for(text: Str, skipped: [Skipped]) -> List<Mark> {
  lines = lines_of(text)
  skipped.map(bad => Mark { line: bad.line, start: 0, end: lines[bad.line - 1].size })
}

view SkippedLines(skipped: [Skipped]) {
  if skipped.is_empty() { return }
  <ul class="skipped">
    for bad in skipped[..min(skipped.size, most_lines_listed)] key bad.line {
      <li><b>"Line {bad.line}: "</b> {skip_reason(bad.reason)}</li>
    }
    if skipped.size > most_lines_listed { <li>"And {skipped.size - most_lines_listed} more."</li> }
  </ul>
}

// Anything that was left out or assumed is said above the figures that rest on it.
pub view ReadingNotices() {
  manifest = desk.plan.manifest

  if not manifest.skipped.is_empty() {
    <div class="notice unread" role="alert">
      <div>
        <b>
          "The drawings and counts leave out {manifest.skipped.size.with_noun("line", "lines")} that couldn't be read."
        </b>
        <SkippedLines skipped={manifest.skipped}/>
      </div>
      <button on.click={intake.open_editor(desk.list)}>"Correct the list"</button>
    </div>
  }
  <UnknownPorts ports={unknown_ports(manifest)}/>
  if manifest.repeats.first() is some(line) {
    <p class="notice">
      "{manifest.repeats.size.with_noun("line repeats", "lines repeat")} what's already listed, and each box is counted once. The first repeat is on line {line}."
    </p>
  }
  if manifest.padded_count > 0 {
    <p class="notice">
      "A leading zero was added to {manifest.padded_count.with_noun("slot", "slots")} with only five digits, since spreadsheets drop it."
    </p>
  }
  if manifest.is_singapore_added {
    <p class="notice">
      "Singapore isn't in the port order, but the list has cargo for it, so it was put first."
    </p>
  }
  if not manifest.route.starts_at_singapore() {
    <p class="notice">
      "Singapore isn't in the port order, so the ship is taken to be at {manifest.route.ports[0].name}."
    </p>
  }
  if not manifest.route.passed.is_empty() {
    <p class="notice">
      "The ship has already left {manifest.route.passed.join(", ")}. Any boxes for there stay aboard until it comes round again."
    </p>
  }
}

view UnknownPorts(ports: [UnknownPort]) {
  if ports.is_empty() { return }

  count = ports.sum(unknown => unknown.box_count)

  <div class="notice unknown-ports" role="alert">
    <div>
      <b>
        "{count.with_noun("box has", "boxes have")} an unknown port, and {if count == 1 { "is" } else { "are" }} taken to stay aboard."
      </b>
      <ul>
        for unknown in ports[..min(ports.size, most_ports_named)] key unknown.name {
          <li>
            <b>
              if unknown.name.is_empty() { "No destination: " } else { "“{unknown.name}”: " }
            </b>
            {unknown.box_count.with_noun("box", "boxes")}
          </li>
        }
        if ports.size > most_ports_named { <li>"And {ports.size - most_ports_named} more."</li> }
      </ul>
    </div>
    <button on.click={intake.open_editor(desk.list)}>"Correct the list"</button>
  </div>
}
