// One treatment of a package that has been given up for another.
import ./house { Treatment }

pub data Exchange { gave: Treatment, got: Treatment } where gave != got

// How many more of this kind a guest has for these exchanges, which is negative if it's fewer.
pub fn gained(exchanges: [Exchange], treatment: Treatment) -> Int {
  exchanges.count(it => it.got == treatment) - exchanges.count(it => it.gave == treatment)
}

pub proof fn one_more_swaps_one(before: [Exchange], after: [Exchange], next: Exchange) {
  require after == before + [next]
  claim every kind: Treatment {
    gained(after, kind) == gained(before, kind) - Int(kind == next.gave) + Int(kind == next.got)
  }
}
