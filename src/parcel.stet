// A parcel of land.
import json { Json }
import time { Date }
import server/store
import ./refusals { refused }
import ./words { Line, Paragraph }

const number_bytes = ascii_set("ABCDEFGHIJKLMNOPQRSTUVWXYZ0123456789-.")

// The assessor's number, such as 12-40A. Lower case and spaces are refused, so that the same land
// can't be entered again under another spelling, free of its conditions.
pub type ParcelNumber = Text
  where is_parcel_number(it),
    "must be 1 to 40 capitals, digits, dashes or dots, and not start with a dash or a dot"

fn is_parcel_number(text: Str) -> Bool {
  1 <= text.size <= 40
    and text[0] is not '-' | '.'
    and text.bytes.all(byte => number_bytes.has(byte))
}

expect ["7", "12-40A", "R.5"].all(text => is_parcel_number(text))
expect not ["", "..", "12-40a", "12 40", "1/2"].any(text => is_parcel_number(text))

// `case` is the id of the approval that imposed it.
pub data Condition is Json { text: Paragraph, case: Text, imposed_on: Date }

pub type Parcel {
  pub readonly address: Line,
  pub readonly owner: Line,
  pub readonly former_owners: List<Line> = [],  // oldest first
  pub readonly conditions: List<Condition> = [],
  pub readonly split_from: ParcelNumber? = none,
  pub readonly split_into: List<ParcelNumber> = [],
}

pub Parcel is store.Row, Equal

pub fn Parcel.new(address: Line, owner: Line) -> Parcel { Parcel { address, owner } }

// A parcel that has been split stays on the record, but its land now goes by its lots' numbers.
pub fn Parcel.is_split(self) -> Bool { not @split_into.is_empty() }

pub fn Parcel.sell(edit self, buyer: Line) {
  if @is_split() { fail refused(:parcel_split) }
  @former_owners.push(@owner)
  @owner = buyer
}

pub fn Parcel.impose(edit self, texts: [Paragraph], case: Str, today: Date) {
  claim @conditions
    == old @conditions + texts.map(text => Condition { text, case, imposed_on: today })

  if @is_split() { panic("a parcel isn't split while it has an open case") }
  for text in texts {
    @conditions.push(Condition { text, case, imposed_on: today })
  }
}

pub data Lot is Json { number: ParcelNumber, address: Line }
pub type Lots = List<Lot> where 2 <= it.size <= 200, "must list 2 to 200 lots"

pub fn Parcel.split(edit self, lots: Lots) {
  if @is_split() { fail refused(:parcel_split) }
  @split_into = lots.map(lot => lot.number)
}

// Each lot takes every condition, since nothing here says which part of the land one is about.
pub fn Parcel.new_lot(self, own_number: ParcelNumber, address: Line) -> Parcel {
  Parcel { address, owner: @owner, conditions: @conditions, split_from: own_number }
}
