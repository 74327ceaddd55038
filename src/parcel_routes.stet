// The routes for parcels, and their sales and splits.
import error
import json { Json }
import server/http { Anyone, Request, Response, SignedIn }
import server/verbs { Verbs }
import ./access
import ./paging { Listing, Wanted }
import ./parcel { Condition, Lots, Parcel, ParcelNumber }
import ./state { database }
import ./words { Line }

pub fn add_routes(edit router: http.Router<Text>) {
  router.read("GET /parcels", list)
  router.read("GET /parcels/:number", show)
  router.write("POST /parcels", register)
  router.write("POST /parcels/:number/sales", sell)
  router.write("POST /parcels/:number/split", split)
}

data ParcelView {
  number: Text,
  address: Text,
  owner: Text,
  former_owners: List<Line>,
  conditions: List<Condition>,
  split_from: ParcelNumber?,
  split_into: List<ParcelNumber>,
}

ParcelView is Json { writes_null = true }

fn view(number: Str, parcel: Parcel) -> ParcelView {
  claim result.conditions == parcel.conditions

  ParcelView {
    number,
    address: parcel.address,
    owner: parcel.owner,
    former_owners: parcel.former_owners,
    conditions: parcel.conditions,
    split_from: parcel.split_from,
    split_into: parcel.split_into,
  }
}

data ParcelSummary is Json { number: Text, address: Text, owner: Text }

fn list(_: Anyone, request: Request, wanted: Wanted) -> Listing<ParcelSummary> {
  database.read(request, state => {
    paging.listing(state.parcels.all().page(wanted.cursor, wanted.limit, (number, parcel) => {
      ParcelSummary { number, address: parcel.address, owner: parcel.owner }
    }))
  })
}

fn show(_: Anyone, request: Request, number: Str) -> ParcelView {
  database.read(request, state => view(number, error.found(state.parcels.get(number))))
}

data NewParcel is Json { number: ParcelNumber, address: Line, owner: Line }

fn register(caller: SignedIn<Text>, request: Request, new: NewParcel) -> Response {
  database.write(request, caller, (state, tx) => {
    access.permit_role(tx, :clerk)
    parcel = Parcel(new.address, new.owner)
    state.add_parcel(new.number, parcel)
    http.json_of(201, view(new.number, parcel))
  })
}

data Sale is Json { buyer: Line }

fn sell(caller: SignedIn<Text>, request: Request, number: Str, sale: Sale) -> Response {
  database.write(request, caller, (state, tx) => {
    access.permit_role(tx, :clerk)
    var parcel = error.found(state.parcels.get(number))
    parcel.sell(sale.buyer)
    state.parcels.put(number, parcel)
    http.json_of(200, view(number, parcel))
  })
}

data Split is Json { lots: Lots }

fn split(caller: SignedIn<Text>, request: Request, number: ParcelNumber, plan: Split) -> Response {
  database.write(request, caller, (state, tx) => {
    access.permit_role(tx, :clerk)
    http.json_of(200, view(number, state.split_parcel(number, plan.lots)))
  })
}
