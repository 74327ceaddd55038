// The rules that every change to the stored data has to pass, which `State.rules` applies. Each
// part begins with the list of its own.
//
// Two more rules are claims on `Case`: that a decision follows from its notice, quorum and votes,
// and that its voters heard the evidence.
part invariants/parcels, invariants/cases, invariants/roles, invariants/history

import time { Date }
import server/saved_state { Tx }
import ./access { Role }
import ./cases { Case, Person }
import ./effects
import ./parcel { Condition }
import ./procedure
import ./state { State }
import ./town
