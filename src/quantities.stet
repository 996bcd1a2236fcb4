// The physical quantities that the group reviews.
import server/backend { Tx, User }
import ./access
import ./state { State }

pub data Details { name: state.Name, unit: state.Unit, description: state.Remark }
pub data Quantity { key id: Text, details: Details }

pub fn shown(id: Str, saved: state.Quantity) -> Quantity {
  Quantity {
    id,
    details: Details { name: saved.name, unit: saved.unit, description: saved.description },
  }
}

export query list(_user: User, db: State) -> List<Quantity> {
  db.quantities.all().map(row => shown(row.key(), row.value()))
}

export mutation add(edit db: State, edit tx: Tx, details: Details) -> Text {
  access.check_editor(tx.role)
  id = tx.new_id()
  db.quantities.insert(id, state.Quantity {
    name: details.name,
    unit: details.unit,
    description: details.description,
  })

  id
}
