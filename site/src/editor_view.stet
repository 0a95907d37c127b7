// The dialog in which a list is pasted or corrected.
import browser
import extra/code_view { CodeField, Mark }
import widgets/dialog
import ./cells { lines_of }
import ./intake
import ./notices_view { SkippedLines }
import ./plan { sample_list }
import ./skipped { Skipped }

pub view Editor(initial: Text) {
  var draft = initial
  live manifest = intake.try_reading(@draft)
  live skipped = @manifest?.skipped else []

  // router.ask_before_leaving would bring in the router, which takes over the page's scrolling.
  task ask_before_leaving {
    window.on_beforeunload(leaving => {
      if @draft != initial { leaving.prevent_default() }
    })
  }

  fn fill_in_sample() {
    if await intake.may_discard(@draft) { @draft = sample_list }
  }

  <dialog.AlertDialog
    class="editor"
    aria-label="Edit the list"
    on.close={intake.abandon_draft(@draft)}
    on.drop={intake.open_files(event.files, draft: @draft)}
  >
    <h2>"Stowage list"</h2>
    <p class="muted">
      "Start with the port order, as in " <code>"Ports: Singapore, Colombo, Rotterdam"</code>
      ". Then give each container a line with its number, length, slot and destination, as in "
      <code>"MRLU2046911, 40, 140282, Colombo"</code> ". You can paste from a spreadsheet."
    </p>
    <div on.mount={leave_tab_to_browser(element)}>
      <CodeField
        aria-label="List"
        autofocus
        value={edit @draft}
        marks={marks_for(@draft, @skipped)}
      />
    </div>
    <div class="verdict" role="status">
      if @manifest is some(manifest) {
        <p>
          "{manifest.containers.size.with_noun("container", "containers")} and {manifest.route.ports.size.with_noun("port", "ports")}"
        </p>
        <SkippedLines skipped={@skipped}/>
      } else {
        <p class="danger">"The list needs a port order at its top."</p>
      }
    </div>
    <footer>
      <button class="ghost" on.click={await fill_in_sample()}>"Fill in the sample"</button>
      <button on.click={intake.abandon_draft(@draft)}>"Cancel"</button>
      <button
        class="primary"
        disabled={not intake.can_open(@manifest)}
        on.click={intake.save_draft(@draft)}
      >
        "Read this list"
      </button>
    </footer>
  </dialog.AlertDialog>
}

// The code field would take Tab for indenting, so the key is stopped on its way there. The browser
// still moves the focus.
fn leave_tab_to_browser(around_field: HTMLElement) {
  around_field.on_keydown(
    press => if press.key == "Tab" { press.stop_propagation() },
    capture: true,
  )
}

fn marks_for(text: Str, skipped: [Skipped]) -> List<Mark> {
  lines = lines_of(text)
  skipped.map(bad => Mark { line: bad.line, start: 0, end: lines[bad.line - 1].size })
}
