// What the server saves, and the rules that it follows. Rows are held in memory, and each change is
// synced to a log on disk before the reply is sent.
import unicode
import server/members
import server/saved_state
import server/store
import ./roles { Role }

// A form shows the message that follows each `where`.
pub type UserName = Text
  where not it.is_blank() and it.char_count() <= 100, "Enter a name of up to 100 characters."

pub type Name = Text
  where not unicode.trim(it).is_empty() and it.char_count() <= 80,
    "Enter a name of up to 80 characters."

pub type Unit = Text where it.char_count() <= 20, "Keep the unit to 20 characters."
pub type Remark = Text where it.char_count() <= 1_000, "Keep this to 1,000 characters."

// A physical quantity, whose published calculations the group averages.
pub data Quantity { name: Name, unit: Unit, description: Remark }

// One respect in which a quantity's results are graded, with what earns each grade.
pub data Criterion { quantity_id: Text, name: Name, green: Remark, amber: Remark, red: Remark }

pub data CriterionIndexes { quantity: store.Index<Text> }

pub CriterionIndexes is store.Indexes<Text, Criterion> {
  fn add_keys(edit self, _id: Text, criterion: Criterion) { @quantity.add(criterion.quantity_id) }
}

// Every member may see all of these rows, so none of them is private.
pub type State {
  // By user id. Show these to others, and not email addresses.
  pub names: store.Table<Text, UserName> = store.Table(),
  pub quantities: store.Table<Text, Quantity> = store.Table(),
  pub criteria: store.Table<Text, Criterion, store.InMemory, CriterionIndexes> = store.Table(),
}

pub State is store.Tables

pub const database = saved_state.Database<State>.new()

// Users sign in with an email address that they've shown is theirs. Their session is in a cookie.
pub const store_options: saved_state.Options = saved_state.Options {
  members: members.Options {
    token_transport: :cookie,
    names: :confirmed_emails,
    // So that an admin who leaves can be removed by another. Any admin can then demote or disable
    // the rest, so say that in your README.
    top_role: Role.admin.rank,
  },
}

pub State is saved_state.Stored {
  keeps_members = true
  keeps_jobs = true
  staff_role = Role.editor.rank  // The lowest rank for an export that takes `Staff`.

  // This runs after every change, whichever mutation, job or sign-up made it. If a rule is broken,
  // nothing is saved. To add a rule, copy one of these, and test it in state.tests.
  fn rules(before: State, after: State, edit tx: saved_state.Tx) {
    // A new table won't compile until it's listed here. Give it a rule, or write `name: _`.
    State { names, quantities, criteria } = after
    is_editor = tx.role >= Role.editor.rank

    only_own_name = names.all_changes(before.names, (member_id, _, _) => member_id == tx.user_id)
    tx.guard_rule("only editors can set someone else's name", only_own_name or is_editor)

    is_record_unchanged = quantities.all_changes(before.quantities, (_, _, _) => false)
      and criteria.all_changes(before.criteria, (_, _, _) => false)
    kept_editors = tx.keeps_rule("only editors change the record", is_editor or is_record_unchanged)
    proved require kept_editors
  }

  // These hold of all the rows. A reference takes two rules, since it can be broken by saving one
  // row or by removing the other.
  fn invariants(before: State, after: State, edit checks: saved_state.Checks) {
    State { quantities, criteria, .. } = after

    has_quantity =
      criteria.all_new_values(before.criteria, it => it.quantity_id, id => quantities.has(id))
    leaves_nothing = quantities.all_changes(before.quantities, (id, _, _) => {
      quantities.has(id) or criteria.count_by(it => it.quantity, id) == 0
    })

    checks.guard_rule("everything belongs to a quantity", has_quantity and leaves_nothing)
  }
}
