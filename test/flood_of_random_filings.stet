// The board decides its ten cases whatever the size, text, keys and withdrawals of the flood.
import random
import ./helpers/strangers { Flood, Withdraws }
import ./helpers/ten_cases { try_flood }

// A control character takes six bytes in the reply that's kept for a key.
fn any_flood(edit rng: random.Rng) -> Flood {
  size = [1, 1 + rng.below(2_000), 2_000][rng.below(3)]
  Flood {
    text: ["r", "\u{1}"][rng.below(2)].repeat(size),
    has_keys: rng.below(2) == 0,
    withdraws: Withdraws.all[rng.below(3)],
  }
}

fn main() {
  // Between them, these draw each kind of size, text, key and withdrawal.
  for seed in 4..8 {
    var rng = random.new(seed)
    flood = any_flood(edit rng)
    Log.line(
      "seed {seed}: {flood.text.size} bytes, keys {flood.has_keys}, withdraws {flood.withdraws}"
    )
    try_flood(flood, data: "drawn{seed}")
  }
}
