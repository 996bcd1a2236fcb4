// A quantity's criteria, with what earns each grade.
import calls
import editing { Draft }
import icons { Icon }
import widgets/dialog
import ../../src/criteria { Criterion, Wording }
import ../../src/reports { Report }
import ../../src/standing { Grade }
import ./layout { Field, FormButtons }
import ./marks { GradeLabel }

pub fn guidance(wording: Wording, grade: Grade) -> Str {
  match grade {
    :green => wording.green
    :amber => wording.amber
    :red => wording.red
  }
}

pub view CriteriaPanel(report: Report, may_edit: Bool) {
  var is_adding = false

  <div class="stack">
    if report.criteria.is_empty() {
      <p class="empty">"There are no criteria yet, and no result can qualify without any."</p>
    }
    for i, criterion in report.criteria {
      is_graded = report.results.any(it => it.grades[i] is not none)
      <CriterionCard
        criterion={criterion}
        may_edit={may_edit}
        may_delete={may_edit and not is_graded}
      />
    }
    if may_edit {
      <div>
        <button on.click={@is_adding = true}><Icon name={icons.plus}/>"Add a criterion"</button>
      </div>
    }
  </div>
  if @is_adding {
    <NewCriterionDialog quantity_id={report.quantity.id} on.close={@is_adding = false}/>
  }
}

view CriterionCard(criterion: Criterion, may_edit: Bool, may_delete: Bool) {
  live name = criterion.wording.name
  live decision = calls.deciding_on(criterion)
  var is_editing = false

  <article class="card stack criterion">
    <div class="row">
      <h3>{@name}</h3>
      if may_edit {
        <button class="ghost small end" aria-label="Edit {@name}" on.click={@is_editing = true}>
          "Edit"
        </button>
      }
      if may_delete {
        <button
          class="ghost small"
          aria-label="Delete {@name}"
          on.click={
            if await dialog.confirm("Delete {@name}?", accept: "Delete", is_destructive: true) {
              await Server.criteria.delete(@decision.seen)
            }
          }
        >
          "Delete"
        </button>
      }
    </div>
    <dl class="columns">
      for grade in Grade.all {
        <div><dt><GradeLabel grade={grade}/></dt><dd>{guidance(criterion.wording, grade)}</dd></div>
      }
    </dl>
  </article>
  if @is_editing {
    <EditCriterionDialog criterion={criterion} on.close={@is_editing = false}/>
  }
}

view NewCriterionDialog(quantity_id: Str, on.close) {
  var draft = Draft<Wording>.blank()

  <dialog.Dialog aria-label="New criterion" on.close={on.close()}>
    <form
      edits={edit @draft}
      key={quantity_id}
      on.submit={
        _ = await Server.criteria.add(quantity_id, form)
        on.close()
      }
    >
      <h2>"Add a criterion"</h2>
      <WordingFields wording={edit @draft}/>
      <p class="alert warning">
        "Each result stays out of the average until it's graded on this too."
      </p>
      <FormButtons accept="Add" on.cancel={on.close()}/>
    </form>
  </dialog.Dialog>
}

view EditCriterionDialog(criterion: Criterion, on.close) {
  var draft = Draft.of(criterion.wording)

  <dialog.Dialog aria-label="Criterion" on.close={on.close()}>
    <form
      edits={edit @draft}
      key={criterion.id}
      on.submit={
        await Server.criteria.update(criterion.id, form)
        on.close()
      }
    >
      <h2>"Edit the criterion"</h2>
      <WordingFields wording={edit @draft}/>
      <p class="muted">"Grades that have been given on it stay as they are."</p>
      <FormButtons accept="Save" on.cancel={on.close()}/>
    </form>
  </dialog.Dialog>
}

view WordingFields(edit wording: Draft<Wording>) {
  <Field label="Name" value={edit @wording.name} required placeholder="Excited states"/>
  <label>"What earns green" <textarea value={edit @wording.green}></textarea></label>
  <label>"What earns amber" <textarea value={edit @wording.amber}></textarea></label>
  <label>"What earns red" <textarea value={edit @wording.red}></textarea></label>
}
