// Why the docket may refuse a request that's well formed. Each is a 409, whose code is the name
// here.
import error

pub table Refusal | message: Literal {
  parcel_exists   | "a parcel already has that number"
  unknown_parcel  | "a clerk has to register that parcel first"
  case_closed     | "this case has been decided or withdrawn"
  too_many_cases  | "this account has filed as many cases as one may"
}

pub fn refused(why: Refusal) -> error.Error { error.conflict("{why.message}", code: "{why}") }
