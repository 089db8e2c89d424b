// How often a player may act, so that a script has less of an edge over a person. Moves are counted
// by name, so someone with many names has many times the allowance (see README.md).
import server/rate { Rate }
import ./refusal { Refusal }

pub const challenges = Rate { name: "challenges", n: 1, per: 5s, burst: 5 }

// The burst is enough to fill an empty fountain, or to commit the longest plan.
pub const rebuilding = Rate { name: "rebuilding", n: 1, per: 2s, burst: 24 }

// This one is for an address, which a whole classroom may share.
pub const sign_ups = Rate { name: "sign-ups", n: 1, per: 1m, burst: 100 }

// If there are too few moves left, none is used.
pub fn keep_to(limit: Rate, who: Str, moves: Size = 1) {
  if not rate.spend(limit, who, moves) { fail Refusal.too_fast }
}
