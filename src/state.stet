// What the server saves, and the rules that it follows. Rows are held in memory, and each change is
// synced to a log on disk before the reply is sent.
import time
import unicode
import server/members
import server/saved_state
import server/store
import ../share/measurement { Measurement }
import ./roles { Role }

// A form shows the message that follows each `where`.
pub type UserName = Text
  where not it.is_blank() and it.char_count() <= 100, "Enter a name of up to 100 characters."

pub type Name = Text
  where not unicode.trim(it).is_empty() and it.char_count() <= 80,
    "Enter a name of up to 80 characters."

pub type Unit = Text where it.char_count() <= 20, "Keep the unit to 20 characters."
pub type Reference = Text where it.char_count() <= 200, "Keep the reference to 200 characters."
pub type Remark = Text where it.char_count() <= 1_000, "Keep this to 1,000 characters."

// A physical quantity, whose published calculations the group averages.
pub data Quantity { name: Name, unit: Unit, description: Remark }

// One respect in which a quantity's results are graded, with what earns each grade.
pub data Criterion { quantity_id: Text, name: Name, green: Remark, amber: Remark, red: Remark }

pub data CriterionIndexes { quantity: store.Index<Text> }

pub CriterionIndexes is store.Indexes<Text, Criterion> {
  fn add_keys(edit self, _id: Text, criterion: Criterion) { @quantity.add(criterion.quantity_id) }
}

// One published calculation of a quantity. `replaces` is the id of an earlier one.
pub data Result {
  quantity_id: Text,
  label: Name,
  reference: Reference,
  published: time.Date,
  measurement: Measurement,
  author_ids: List<Text>,
  replaces: Text?,
}

pub data ResultIndexes {
  quantity: store.Index<Text>,
  author: store.Index<Text>,
  replaces: store.Index<Text>,
}

pub ResultIndexes is store.Indexes<Text, Result> {
  fn add_keys(edit self, _id: Text, row: Result) {
    @quantity.add(row.quantity_id)
    for id in row.author_ids { @author.add(id) }
    if row.replaces is some(id) { @replaces.add(id) }
  }
}

// Every member may see all of these rows, so none of them is private.
pub type State {
  // By user id. Show these to others, and not email addresses.
  pub names: store.Table<Text, UserName> = store.Table(),
  pub quantities: store.Table<Text, Quantity> = store.Table(),
  pub criteria: store.Table<Text, Criterion, store.InMemory, CriterionIndexes> = store.Table(),
  pub results: store.Table<Text, Result, store.InMemory, ResultIndexes> = store.Table(),
}

pub State is store.Tables

pub const database = saved_state.Database<State>.new()

// Users sign in with an email address that they've shown is theirs. Their session is in a cookie.
pub const store_options: saved_state.Options = saved_state.Options {
  members: members.Options {
    token_transport: :cookie,
    names: :confirmed_emails,
    // So that an admin who leaves can be removed by another. Any admin can then demote or disable
    // the rest, so say that in your README.
    top_role: Role.admin.rank,
  },
}

pub State is saved_state.Stored {
  keeps_members = true
  keeps_jobs = true
  staff_role = Role.editor.rank  // The lowest rank for an export that takes `Staff`.

  // This runs after every change, whichever mutation, job or sign-up made it. If a rule is broken,
  // nothing is saved. To add a rule, copy one of these, and test it in state.tests.
  fn rules(before: State, after: State, edit tx: saved_state.Tx) {
    // A new table won't compile until it's listed here. Give it a rule, or write `name: _`.
    State { names, quantities, criteria, results } = after
    is_editor = tx.role >= Role.editor.rank

    only_own_name = names.all_changes(before.names, (member_id, _, _) => member_id == tx.user_id)
    tx.guard_rule("only editors can set someone else's name", only_own_name or is_editor)

    is_record_unchanged = quantities.all_changes(before.quantities, (_, _, _) => false)
      and criteria.all_changes(before.criteria, (_, _, _) => false)
      and results.all_changes(before.results, (_, _, _) => false)
    kept_editors = tx.keeps_rule("only editors change the record", is_editor or is_record_unchanged)
    proved require kept_editors

    // Otherwise an editor could take their name off a result, and then grade it.
    stays_named = results.all_changes(before.results, (_, old_row, new_row) => {
      old_row?.author_ids.has(tx.user_id) != true or new_row?.author_ids.has(tx.user_id) != false
    })

    kept_named = tx.keeps_rule("nobody takes their own name off a result", stays_named)
    proved require kept_named
  }

  // These hold of all the rows. A reference takes two rules, since it can be broken by saving one
  // row or by removing the other.
  fn invariants(before: State, after: State, edit checks: saved_state.Checks) {
    checks.guard_rule("everything belongs to a quantity", has_quantities(before, after))
    checks.guard_rule("every author is a member", has_authors(before, after))
    checks.guard_rule("a result only replaces an earlier one", has_predecessors(before, after))
  }
}

fn has_quantities(before: State, after: State) -> Bool {
  State { quantities, criteria, results, .. } = after
  criteria.all_new_values(before.criteria, it => it.quantity_id, id => quantities.has(id))
    and results.all_new_values(before.results, it => it.quantity_id, id => quantities.has(id))
    and quantities.all_changes(before.quantities, (id, _, _) => {
      quantities.has(id)
        or (criteria.count_by(it => it.quantity, id) == 0
          and results.count_by(it => it.quantity, id) == 0)
    })
}

fn has_authors(before: State, after: State) -> Bool {
  State { names, results, .. } = after
  results.all_new_values(before.results, it => it.author_ids, ids => ids.all(id => names.has(id)))
    and names.all_changes(
      before.names,
      (id, _, _) => names.has(id) or results.count_by(it => it.author, id) == 0,
    )
}

fn has_predecessors(before: State, after: State) -> Bool {
  after.results.all_changes(before.results, (id, _, new_row) => {
    if new_row is some(row) and not after.has_predecessor(row) { return false }
    after.results.all_with_key(it => it.replaces, id).values().all(it => after.has_predecessor(it))
  })
}

fn State.has_predecessor(self, later: Result) -> Bool {
  id = later.replaces else return true
  @results.get(id) is some(earlier)
    and earlier.quantity_id == later.quantity_id
    and earlier.published < later.published
}
