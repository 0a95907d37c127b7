// Bringing a list in: from a file, or through the editor.
import widgets/dialog
import widgets/toasts
import ./cells { lines_of }
import ./desk
import ./manifest { Manifest }

// That's several times the list of the largest ship afloat.
const max_file_bytes = 4_000_000

// What the editor was opened with, for as long as it's open.
pub var editing: Text? = none

// `draft` is what's in the editor, if the files were dropped on that.
pub action open_files(files: List<File>, draft: Text? = none) {
  restart if running

  [file] = files else {
    if files.size > 1 { toasts.show("Drop one list at a time.", kind: :warning) }
    return
  }

  name = Files.name(file)
  if Files.size(file) > max_file_bytes {
    toasts.show("{name} is too large to be a stowage list.", kind: :error)
    return
  }

  text = await text_of(file) else {
    toasts.show("{name} isn't a list in plain text. Save it as CSV, and try again.", kind: :error)
    return
  }

  if draft is some(typed) and not await may_discard(typed) { return }
  if is_usable(text) {
    @editing = none
    open_list(text, "Opened {name}.")
  } else {
    // The editor says what's missing from a list, and is the place to add it.
    @editing = text
  }
}

// A spreadsheet's CSV may not be UTF-8, which only costs a port's name its accents.
fn text_of(file: File) -> Text? {
  bytes = try await Files.read_bytes(file)
  if bytes.has(0) { none } else { lines_of(bytes.utf8_lossy()).join("\n") }
}

fn is_usable(text: Str) -> Bool {
  manifest = Manifest.read(text) catch _ { return false }
  not manifest.containers.is_empty()
}

// The same list again mustn't take away the offer to undo the first time.
fn open_list(text: Str, news: Str) {
  if text == desk.list { toasts.show("The list hasn't changed.") } else { replace_list(text, news) }
}

action replace_list(text: Text, news: Text) {
  restart if running

  previous = copy desk.list
  desk.load(text)
  if not await toasts.show_with_button(news, "Undo") { return }

  // Another tab may have opened a list since, which isn't ours to undo.
  if desk.list == text {
    desk.load(previous)
  } else {
    toasts.show("The list has changed again since then.")
  }
}

pub fn open_editor(text: Str) { @editing = Text(text) }

pub fn save_draft(draft: Str) {
  if not is_usable(draft) { return }
  @editing = none
  open_list(draft, "The list has been updated.")
}

pub action abandon_draft(draft: Text) {
  skip if running

  if await may_discard(draft) { @editing = none }
}

// Whatever would throw away the editor's changes asks here first.
pub fn may_discard(draft: Text) -> Bool {
  draft == @editing
    or await dialog.confirm("Discard your changes?", accept: "Discard", decline: "Keep editing")
}
