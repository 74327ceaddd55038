// Anyone may join and file, and no case is ever removed. So applicants get only part of the
// server's memory, and the rest is kept for the board.
import error
import serving

// With 64 MB, sign-ins fail from about 65%, and ten ordinary cases with keys take up to 15%.
const applicants_percent = 40

// A change can't measure memory, so this is read before it, and checked inside it.
pub type Room { is_left: Bool }

pub fn for_applicants() -> Room {
  Room { is_left: not serving.lasts_past(applicants_percent, 0) }
}

// Answers as the store does when it's full. Call it last, so that other refusals come first.
pub fn Room.check(self) {
  if not @is_left {
    refusal = error.new(507, "applicants' share of memory is full", code: "memory")
    fail error.with_client_message(refusal, "there's no room to save it")
  }
}
