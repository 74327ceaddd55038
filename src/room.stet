// Who gets the server's memory. Anyone may join and file, and no case is ever removed. So
// applicants get only a share of it, the rest is kept for the board, and only the clerk and the
// board may use the store's last reserve.
import error
import serving
import server/saved_state { Tx }
import ./access { Role }

// With 64 MB, sign-ins fail from about 65%, and ten ordinary cases with keys take up to 15%.
const applicants_percent = 40

// A change can't measure memory, so this is read before it, and checked inside it.
pub type Room { is_left: Bool }

pub fn for_applicants() -> Room {
  Room { is_left: not serving.lasts_past(applicants_percent, 0) }
}

// Holds a filing or a withdrawal to applicants' share, unless it's a clerk's. A seat on the board
// doesn't let an applicant off. Call it last, so that other refusals come first.
pub fn Room.check(self, tx: Tx) {
  if @is_left or tx.role == Role.clerk.number { return }

  // This is how the store answers when it's full.
  refusal = error.new(507, "applicants' share of memory is full", code: "memory")
  fail error.with_client_message(refusal, "there's no room to save it")
}

// For any step on a filed case. If the board's own room runs out, a hearing can't wait for the
// server's operator.
pub fn open_reserve_to_officials(edit tx: Tx) {
  if access.role_of(tx.role) is :clerk | :board_member { tx.allow_when_full() }
}
