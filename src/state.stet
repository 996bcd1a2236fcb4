// What the server saves. Rows are held in memory, and each change is synced to a log on disk before
// the reply is sent. rules.stet has what every change has to follow.
part rules

import time
import server/members
import server/saved_state
import server/store
import ../share/measurement { Measurement }
import ../share/names
import ../share/spelling
import ./roles { Role }
import ./standing { Grade }

// A form shows the message that follows each `where`.
pub type UserName = Text
  where not it.is_blank() and it.char_count() <= 100, "Enter a name of up to 100 characters."

pub type Name = names.Name
pub type Unit = Text where it.char_count() <= 20, "Keep the unit to 20 characters."
pub type Reference = Text where it.char_count() <= 200, "Keep the reference to 200 characters."
pub type Remark = Text where it.char_count() <= 1_000, "Keep this to 1,000 characters."

// A physical quantity, whose published calculations the group averages.
pub data Quantity {
  name: Name,
  unit: Unit,
  description: Remark,
  // Once it's edited, the unit of the grades that were saved without one.
  first_unit: Unit? = none,
}

// The unit that one of this quantity's grades was given for.
pub fn Quantity.unit_of(self, given: Grading) -> Unit { given.unit else @first_unit else @unit }

// One respect in which a quantity's results are graded, with what earns each grade.
pub data Criterion { quantity_id: Text, name: Name, green: Remark, amber: Remark, red: Remark }

pub data CriterionIndexes { quantity: store.Index<Text> }

pub CriterionIndexes is store.Indexes<Text, Criterion> {
  fn add_keys(edit self, _id: Text, criterion: Criterion) { @quantity.add(criterion.quantity_id) }
}

// A source of uncertainty that a quantity's results may share.
pub data Source { quantity_id: Text, name: Name }

pub data SourceIndexes { quantity: store.Index<Text> }

pub SourceIndexes is store.Indexes<Text, Source> {
  fn add_keys(edit self, _id: Text, source: Source) { @quantity.add(source.quantity_id) }
}

// One published calculation of a quantity. `replaces` is the id of an earlier one.
pub data Result {
  quantity_id: Text,
  label: Name,
  reference: Reference,
  published: time.Date,
  measurement: Measurement,
  author_ids: List<Text>,
  replaces: Text?,

  // Whoever entered it, or has ever changed its numbers. What was done under an
  // earlier release isn't known.
  typist_ids: List<Text> = [],
}

pub data ResultIndexes {
  quantity: store.Index<Text>,
  author: store.Index<Text>,
  replaces: store.Index<Text>,
  source: store.Index<Text>,
}

pub ResultIndexes is store.Indexes<Text, Result> {
  fn add_keys(edit self, _id: Text, row: Result) {
    claim every id: Text {
      @quantity.has(id) == ((old @quantity).has(id) or id == row.quantity_id)
    }

    claim every id: Text {
      @author.has(id) == ((old @author).has(id) or row.author_ids.has(id))
    }

    claim every id: Text {
      @replaces.has(id) == ((old @replaces).has(id) or row.replaces == id)
    }

    claim every id: Text {
      @source.has(id)
        == ((old @source).has(id) or row.measurement.parts.any(it => it.source_id == id))
    }

    @quantity.add(row.quantity_id)
    for id in row.author_ids { @author.add(id) }
    if row.replaces is some(id) { @replaces.add(id) }
    for part in row.measurement.parts {
      if part.source_id is some(id) { @source.add(id) }
    }
  }
}

// One reviewer's grade on one criterion. `measurement` and `unit` are what it was given for. An
// earlier release saved no unit, so read that with `Quantity.unit_of`.
pub data Grading { grade: Grade, reason: Remark, measurement: Measurement, unit: Unit? = none }
  where grade is not :red or not reason.is_blank()

// The ids of the result, the reviewer and the criterion.
pub type GradingKey = (Text, Text, Text)

pub data GradingIndexes { criterion: store.Index<Text> }

pub GradingIndexes is store.Indexes<GradingKey, Grading> {
  fn add_keys(edit self, key: GradingKey, _row: Grading) { @criterion.add(key.2) }
}

// One change, in words. It has the names and the average as the change left them.
pub data Event {
  at: Moment,
  member_id: Text,
  quantity_id: Text,
  quantity: Text,
  what: Text,
  average: Text?,
  has_moved: Bool,
  member: UserName? = none,  // Lines that an earlier release saved don't have this.
}

pub data EventIndexes { quantity: store.Index<Text> }

pub EventIndexes is store.Indexes<Text, Event> {
  fn add_keys(edit self, _id: Text, event: Event) { @quantity.add(event.quantity_id) }
}

// Every member may see all of these rows, so none of them is private.
pub type State {
  // By user id. Show these to others, and not email addresses.
  pub names: store.Table<Text, UserName> = store.Table(),
  pub quantities: store.Table<Text, Quantity> = store.Table(),
  pub criteria: store.Table<Text, Criterion, store.InMemory, CriterionIndexes> = store.Table(),
  pub sources: store.Table<Text, Source, store.InMemory, SourceIndexes> = store.Table(),
  pub results: store.Table<Text, Result, store.InMemory, ResultIndexes> = store.Table(),
  pub gradings: store.Table<GradingKey, Grading, store.InMemory, GradingIndexes> = store.Table(),
  pub events: store.Table<Text, Event, store.InMemory, EventIndexes> = store.Table(),
}

pub State is store.Tables

pub fn State.has_graded(self, reviewer_id: Str, result_id: Str) -> Bool {
  @gradings.count_under((result_id, reviewer_id)) > 0
}

pub const database = saved_state.Database<State>.new()

// Users sign in with an email address that they've shown is theirs. Their session is in a cookie.
pub const store_options: saved_state.Options = saved_state.Options {
  members: members.Options {
    token_transport: :cookie,
    names: :confirmed_emails,
    // So that an admin who leaves can be removed by another. Any admin can then demote or disable
    // the rest, so say that in your README.
    top_role: Role.admin.rank,
  },
}
