// A parcel of land.
import json { Json }
import time { Date }
import server/store
import ./words { Line, Paragraph }

const number_bytes = ascii_set("ABCDEFGHIJKLMNOPQRSTUVWXYZ0123456789-.")

// The assessor's number, such as 12-40A. Lower case and spaces are refused, so that the same land
// can't be entered again under another spelling, free of its conditions.
pub type ParcelNumber = Text
  where is_parcel_number(it),
    "must be 1 to 40 capitals, digits, dashes or dots, and not start with a dash or a dot"

fn is_parcel_number(text: Str) -> Bool {
  1 <= text.size <= 40
    and text[0] is not '-' | '.'
    and text.bytes.all(byte => number_bytes.has(byte))
}

expect ["7", "12-40A", "R.5"].all(text => is_parcel_number(text))
expect not ["", "..", "12-40a", "12 40", "1/2"].any(text => is_parcel_number(text))

// `case` is the id of the approval that imposed it.
pub data Condition is Json { text: Paragraph, case: Text, imposed_on: Date }

pub type Parcel {
  pub readonly address: Line,
  pub readonly owner: Line,
  pub readonly former_owners: List<Line> = [],  // oldest first
  pub readonly conditions: List<Condition> = [],
}

pub Parcel is store.Row, Equal

pub fn Parcel.new(address: Line, owner: Line) -> Parcel { Parcel { address, owner } }

pub fn Parcel.sell(edit self, buyer: Line) {
  @former_owners.push(@owner)
  @owner = buyer
}

pub fn Parcel.impose(edit self, texts: [Paragraph], case: Str, today: Date) {
  for text in texts {
    @conditions.push(Condition { text, case, imposed_on: today })
  }
}
