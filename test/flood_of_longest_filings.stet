// The board decides its ten cases after the costliest flood: the longest filings, with idempotency
// keys, and then as many withdrawals as there's room for.
import ./helpers/strangers { Flood }
import ./helpers/ten_cases { try_flood }

fn main() {
  flood = Flood { ..strangers.longest_filings, has_keys: true, withdraws: :when_full }
  try_flood(flood, data: "longest")
}
