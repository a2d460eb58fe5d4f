// One child's school day, across all of their homes. This module decides which marks count where.
import ./marks { Id, Name }
import ./stamps { Stamp }

// The child as one household knows them. `stamps` has each that counts there, once and in order.
pub data Home { name: Name, stamps: List<Stamp> }

// A reversal is a mark of present, late or excused.
pub type History { pub readonly reversals: List<Stamp>, pub readonly homes: Map<Id, Home> }
  claim every stamp in @reversals { stamp.status != :absent }
  // No home is left believing that the child is missing, once they've turned up for any.
  claim every _, home in @homes {
    every stamp: Stamp {
      stamp.status == :absent or home.stamps.has(stamp) == @reversals.has(stamp)
    }
  }

pub fn History.new() -> History {
  claim result.reversals.is_empty() and result.homes.is_empty()

  History { reversals: [], homes: Map() }
}

// A home that hasn't been named yet would start with the child's reversals.
spec fn History.stamps_in(self, household: Id) -> [Stamp] {
  if @homes.get(household) is some(home) { home.stamps } else { @reversals }
}

// Adds a row's mark, and returns whether it was new.
pub fn History.add(edit self, household: Id, name: Name, stamp: Stamp) -> Bool {
  claim result == not (old self).stamps_in(household).has(stamp)

  // The child's homes are those that their rows have named.
  claim every id: Id { @homes.has(id) == ((old @homes).has(id) or id == household) }

  // A new mark goes after the others: an absence in its row's home, and a reversal in every home.
  claim every id: Id {
    if result and (stamp.status != :absent or id == household) {
      @stamps_in(id) == (old self).stamps_in(id) + [stamp]
    } else {
      @stamps_in(id) == (old self).stamps_in(id)
    }
  }

  // Each home keeps the first spelling from its own rows.
  claim every id, home in @homes { home.name == ((old @homes).get(id)?.name else name) }

  edit own = @homes.get_or_insert(household, Home { name, stamps: @reversals })
  if own.stamps.has(stamp) { return false }
  if stamp.status == :absent {
    own.stamps.push(stamp)
  } else {
    @reversals.push(stamp)
    for _, edit home in @homes { home.stamps.push(stamp) }
  }

  true
}
