// Keeping edits that weren't saved, in a file that `--resume` can open.
import codec
import file_changes
import io
import sha256
import ./messages { tell }

// The planner's latest edits, which mustn't be lost if the pattern isn't saved.
pub data Edits {
  closed: Text? = none,  // the text that they last closed
  left: Path? = none,    // what an editor wrote after that, before it failed
}

// The stamp is that of the saved pattern that the edits were begun from.
pub data Draft { edits: Edits = Edits {}, stamp: Text = "" }

// A draft's name ends with the stamp of the saved pattern that its planner was shown.
pub fn stamp_of(saved: [u8]) -> Text { codec.hex(sha256.sha256(saved)[..8]) }

// The draft of a stale draft is stale too. This is the stamp of no pattern.
pub const stale_stamp: Str = "stale"

// A draft that was renamed has no stamp, so it may have been begun from any pattern.
pub fn was_begun_from(draft_name: Str, saved: [u8]) -> Bool {
  draft_name.ends_with(".{stamp_of(saved)}")
}

pub fn keep(draft: Draft) {
  claim if draft.edits.closed is some(text) { save_draft(text) called }

  if draft.edits.left is some(file) {
    offer_draft("the editor's last changes are kept, but may be incomplete", file, draft.stamp)
  }

  text = draft.edits.closed else return
  file = save_draft(text) catch e {
    return tell(
      "your edits couldn't be kept ({e.unquoted()}), so here they are:\n{text.lines().join("\n")}"
    )
  }

  offer_draft("your edits are kept, as you last closed them", file, draft.stamp)
}

fn offer_draft(news: Str, file: Path, stamp: Str) {
  tell("{news}. To go on with them, add --resume {stamp_draft(file, stamp).display()}")
}

fn save_draft(text: Str) -> Path {
  folder = io.temp_folder()
  (name, file) = file_changes.create_temp(folder)
  file.add(text)
  file.sync()
  "{folder}/{name}"
}

// Returns the draft's new name. One that can't be renamed is still safe to resume, with a warning.
fn stamp_draft(file: Path, stamp: Str) -> Path {
  stamped = in_temp_folder("{file.display()}.{stamp}")
  io.rename(in_temp_folder(file.display()), stamped, durable: false) catch _ { return file }

  // The sync is apart from the rename, since the draft has its new name even if this fails.
  io.sync_parent(stamped) catch _ {}
  stamped
}

// Only the last name in the path is used.
pub fn in_temp_folder(path: Str) -> Path { "{io.temp_folder()}/{path.cut_last('/').1 else path}" }
