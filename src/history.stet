// Who changed what, and what that did to the average.
import server/backend { Tx, User }
import ./account
import ./reports
import ./state { Event, State }

// Call this once a change has been made. `what` follows the member's name, as in "entered A".
pub fn record(edit db: State, edit tx: Tx, quantity_id: Str, what: Str) {
  (quantity, average) = name_and_average(db, quantity_id)
  has_moved = latest(db, quantity_id)?.average != average
  event = Event {
    at: tx.now,
    member_id: tx.user_id,
    member: db.names.get(tx.user_id),
    quantity_id,
    quantity,
    what,
    average,
    has_moved,
  }

  db.events.insert(tx.new_id(), event)
}

fn name_and_average(db: State, quantity_id: Str) -> (Text, Text?) {
  report = reports.report(db, quantity_id)
  details = report.quantity.details
  (details.name, report.average.map(it => Text("{it.estimate.written()} {details.unit}".trim())))
}

fn latest(db: State, quantity_id: Str) -> Event? {
  db.events.all_with_key(it => it.quantity, quantity_id).reversed().limit(1).values().first()
}

pub data Line {
  key id: Text,
  at: Moment,
  member: Text,       // what they were called at the time
  renamed_to: Text?,  // what they're called now, if that's different
  quantity: Text,
  what: Text,
  average: Text?,
  has_moved: Bool,
}

// `next` is the cursor for the page of older lines, if there is one.
pub data Page { lines: List<Line>, next: Text? }

const page_size = 15

// Gives the newest lines first, for one quantity or for all. The first cursor is "".
export query list(_user: User, db: State, quantity_id: Text?, cursor: Text) -> Page {
  found = if quantity_id is some(wanted) {
    events = db.events.all_with_key(it => it.quantity, wanted)
    events.reversed().page(cursor, page_size, (id, event) => shown(db, id, event))
  } else {
    db.events.all().reversed().page(cursor, page_size, (id, event) => shown(db, id, event))
  }

  Page { lines: found.items, next: found.next }
}

fn shown(db: State, id: Str, event: Event) -> Line {
  Event { at, member_id, quantity, what, average, has_moved, .. } = event
  name_now = account.name_of(db, member_id)
  member: Text = event.member else name_now
  renamed_to = if name_now == member { none } else { some(name_now) }
  Line { id, at, member, renamed_to, quantity, what, average, has_moved }
}
