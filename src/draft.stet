// Which saved pattern a draft was begun from.
import codec
import sha256

// A draft's name ends with the stamp of the saved pattern that its planner was shown.
pub fn stamp_of(saved: [u8]) -> Text { codec.hex(sha256.sha256(saved)[..8]) }

// The draft of a stale draft is stale too. This is the stamp of no pattern.
pub const stale_stamp: Str = "stale"

// A draft that was renamed has no stamp, so it may have been begun from any pattern.
pub fn was_begun_from(draft_name: Str, saved: [u8]) -> Bool {
  draft_name.ends_with(".{stamp_of(saved)}")
}
