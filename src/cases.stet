// A case is one request for a variance, from its filing to its end.
import ./parcel { ParcelNumber }
import ./words { Paragraph }

// An account, with the name that the record shows for it.
pub data Person { id: Text, name: Text }

pub data Case { parcel: ParcelNumber, applicant: Person, request: Paragraph }
