// One child's school day, across all of their homes. This module decides which marks count where.
import ./marks { Id, Name, Status }

// The child as one household knows them. `statuses` has each that counts there, once and in order.
pub data Home { name: Name, statuses: List<Status> }

// A reversal is a mark of present, late or excused.
pub type History { pub readonly reversals: List<Status>, pub readonly homes: Map<Id, Home> }
  claim not @reversals.has(:absent)
  // No home is left believing that the child is missing, once they've turned up for any.
  claim every _, home in @homes {
    every status: Status {
      status == :absent or home.statuses.has(status) == @reversals.has(status)
    }
  }

pub fn History.new() -> History {
  claim result.reversals.is_empty() and result.homes.is_empty()

  History { reversals: [], homes: Map() }
}

// A home that hasn't been named yet would start with the child's reversals.
spec fn History.statuses_in(self, household: Id) -> [Status] {
  if @homes.get(household) is some(home) { home.statuses } else { @reversals }
}

// Adds a row's mark, and returns whether it was new.
pub fn History.add(edit self, household: Id, name: Name, status: Status) -> Bool {
  claim result == not (old self).statuses_in(household).has(status)

  // The child's homes are those that their rows have named.
  claim every id: Id { @homes.has(id) == ((old @homes).has(id) or id == household) }

  // A new mark goes after the others: an absence in its row's home, and a reversal in every home.
  claim every id: Id {
    if result and (status != :absent or id == household) {
      @statuses_in(id) == (old self).statuses_in(id) + [status]
    } else {
      @statuses_in(id) == (old self).statuses_in(id)
    }
  }

  // Each home keeps the first spelling from its own rows.
  claim every id, home in @homes { home.name == ((old @homes).get(id)?.name else name) }

  edit own = @homes.get_or_insert(household, Home { name, statuses: @reversals })
  if own.statuses.has(status) { return false }
  if status == :absent {
    own.statuses.push(status)
  } else {
    @reversals.push(status)
    for _, edit home in @homes { home.statuses.push(status) }
  }

  true
}
