// What a merge of two sources promises, said of the saved rows. sources.stet is proved to keep it.
import ../share/measurement { Measurement, Part }
import ./state { Result, State }

// The spare source is gone, and each of its parts is the kept one's. No other source changes, no
// grade does, and nor does anything else about a result but who has changed its numbers.
pub spec fn is_merged(before: State, after: State, spare_id: Text, kept_id: Text) -> Bool {
  after.sources.row(spare_id) is none
    and after.sources.row(kept_id) is not none
    and after.sources.differs_only_at(before.sources, spare_id)
    and identical(after.gradings, before.gradings)
    and every id: Text {
      match (before.results.row(id), after.results.row(id)) {
        (some(was), some(now)) => identical(now, Result {
          ..was,
          measurement: now.measurement,
          typist_ids: now.typist_ids,
        }) and is_moved(was.measurement, now.measurement, spare_id, kept_id)
        (none, none) => true
        else => false
      }
    }
}

pub spec fn is_moved(was: Measurement, now: Measurement, spare_id: Text, kept_id: Text) -> Bool {
  now.value == was.value
    and now.uncertainty == was.uncertainty
    and now.parts.size == was.parts.size
    and every at, part in was.parts {
      source_id = if part.source_id == spare_id { some(kept_id) } else { part.source_id }
      now.parts[at] == Part { ..part, source_id }
    }
}

// ## The harms

// No result is lost, or has another value or total uncertainty.
pub spec fn keeps_totals(before: State, after: State) -> Bool {
  every id: Text {
    if before.results.row(id) is some(was) {
      after.results.row(id) is some(now)
        and identical(now.measurement.estimate(), was.measurement.estimate())
    }
  }
}

pub spec fn has_every_source(db: State) -> Bool {
  every id: Text {
    if db.results.row(id) is some(saved) {
      every part in saved.measurement.parts {
        if part.source_id is some(source_id) {
          db.sources.row(source_id)?.quantity_id == saved.quantity_id
        }
      }
    }
  }
}

// Otherwise its total, which adds its parts in quadrature, would be too small.
pub spec fn has_no_source_twice(db: State) -> Bool {
  every id: Text {
    if db.results.row(id) is some(saved) {
      every i, one in saved.measurement.parts {
        every j, other in saved.measurement.parts {
          i == j or one.source_id is none or one.source_id != other.source_id
        }
      }
    }
  }
}
