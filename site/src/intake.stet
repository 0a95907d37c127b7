// Bringing a list in: from a file, or through the editor.
import widgets/dialog
import widgets/toasts
import ./cells { lines_of }
import ./desk
import ./headings { listed_ports }
import ./manifest { Manifest }

// That's several times the list of the largest ship afloat.
const max_file_bytes = 4_000_000

// What the editor was opened with, for as long as it's open.
pub var editing: Text? = none

// `draft` is what's in the editor, if the files were dropped on that.
pub action open_files(files: List<File>, draft: Text? = none) {
  restart if running

  [file] = files else {
    if files.size > 1 { toasts.show("Drop one list at a time.", kind: :warning) }
    return
  }

  name = Files.name(file)
  if Files.size(file) > max_file_bytes {
    toasts.show("{name} is too large to be a stowage list.", kind: :error)
    return
  }

  text = await text_of(file) catch reason {
    toasts.show(refusal(name, reason), kind: :error)
    return
  }

  if draft is some(typed) and not await may_discard(typed) { return }
  if can_open(try_reading(text)) {
    @editing = none
    open_list(text, "Opened {name}.")
  } else {
    // The editor says what's missing from a list, and is the place to add it.
    @editing = text
  }
}

type Unreadable = not_text | not_utf8

// A spreadsheet's CSV may not be UTF-8. Its invalid bytes all become the same mark, which does no
// harm in a remark, but would give two ports one name.
fn text_of(file: File) -> Text {
  bytes = await Files.read_bytes(file) else fail Unreadable.not_text
  is_utf16 = bytes is [0xff, 0xfe, ..] | [0xfe, 0xff, ..]
  if is_utf16 { fail Unreadable.not_utf8 }
  if bytes.has(0) { fail Unreadable.not_text }
  if has_invalid_port(bytes) { fail Unreadable.not_utf8 }
  lines_of(bytes.utf8_lossy()).join("\n")
}

const invalid_mark = "\u{fffd}"

fn has_invalid_port(bytes: [u8]) -> Bool {
  if bytes.utf8() is not none { return false }

  // The file may have this mark in it already, as valid UTF-8. Those are swapped for "?" first, so
  // that any mark in a port's name has to come from an invalid byte.
  marked = bytes.replace(invalid_mark, "?").utf8_lossy()
  listed_ports(marked).any(name => name.contains(invalid_mark))
}

fn refusal(name: Str, reason: Unreadable) -> Text {
  match reason {
    :not_text => "{name} isn't a list in plain text. Save it as CSV, and try again."
    :not_utf8 => "The port order in {name} isn't UTF-8. Save it as “CSV UTF-8”, and try again."
  }
}

pub fn try_reading(text: Str) -> Manifest? {
  Manifest.read(text) catch _ { return none }
}

// A list needs a port order, without which there's no manifest, and at least one container.
pub fn can_open(manifest: Manifest?) -> Bool {
  manifest is some(found) and not found.containers.is_empty()
}

// The same list again mustn't take away the offer to undo the first time.
fn open_list(text: Str, news: Str) {
  if text == desk.list { toasts.show("The list hasn't changed.") } else { replace_list(text, news) }
}

action replace_list(text: Text, news: Text) {
  restart if running

  previous = copy desk.list
  desk.load(text)
  if not await toasts.show_with_button(news, "Undo") { return }

  // Another tab may have opened a list since, which isn't ours to undo.
  if desk.list == text {
    desk.load(previous)
  } else {
    toasts.show("The list has changed again since then.")
  }
}

pub fn open_editor(text: Str) { @editing = Text(text) }

pub fn save_draft(draft: Str) {
  if not can_open(try_reading(draft)) { return }
  @editing = none
  open_list(draft, "The list has been updated.")
}

pub action abandon_draft(draft: Text) {
  skip if running

  if await may_discard(draft) { @editing = none }
}

// Whatever would throw away the editor's changes asks here first.
pub fn may_discard(draft: Text) -> Bool {
  draft == @editing
    or await dialog.confirm("Discard your changes?", accept: "Discard", decline: "Keep editing")
}
