// A quantity's shared sources of uncertainty, with the results that use each.
import calls
import editing { Draft }
import icons { Icon }
import widgets/dialog
import ../../src/reports { Rated, Report }
import ../../src/sources { Source, Spare }
import ./layout { Field, FormButtons }
import ./watching

pub view SourcesPanel(report: Report, may_edit: Bool) {
  var is_adding = false
  var merging: Source? = none  // This isn't in its row, which goes if someone else merges it first.

  <div class="stack">
    <p class="muted">
      "Parts of an uncertainty that have the same source are taken to be fully correlated."
      if may_edit { " A source can't be deleted while a result uses it." }
    </p>
    if report.sources.is_empty() {
      <p class="empty">"There are no sources yet, so the results are taken to be independent."</p>
    } else {
      <ul class="list sources">
        for source in report.sources {
          <SourceRow
            source={source}
            users={users_of(report, source.id)}
            may_edit={may_edit}
            may_merge={may_edit and report.sources.size > 1}
            on.merge={@merging = source}
          />
        }
      </ul>
    }
    if may_edit {
      <div>
        <button on.click={@is_adding = true}><Icon name={icons.plus}/>"Add a source"</button>
      </div>
    }
  </div>
  if @is_adding {
    <NewSourceDialog quantity_id={report.quantity.id} on.close={@is_adding = false}/>
  }
  if @merging is some(chosen) {
    <dialog.Dialog aria-label="Merge sources" on.close={@merging = none}>
      if report.sources.first_where(it => it.id == chosen.id) is some(spare) {
        <MergeForm report={report} spare={spare} on.close={@merging = none}/>
      } else {
        <p role="alert">"{chosen.name} has already been merged or deleted."</p>
        <footer><button on.click={@merging = none}>"Close"</button></footer>
      }
    </dialog.Dialog>
  }
}

fn users_of(report: Report, source_id: Str) -> List<Rated> {
  report.results.filter(it => it.details.measurement.has_source(source_id))
}

view SourceRow(source: Source, users: [Rated], may_edit: Bool, may_merge: Bool, on.merge) {
  live decision = calls.deciding_on(source)
  var is_renaming = false

  <li>
    <div>
      <b>{source.name}</b>
      <small>
        if users.is_empty() { "No result uses it" } else { "Used by " }
        for i, rated in users {
          if i > 0 { ", " }
          <a href="/results/{rated.id}">{rated.details.label}</a>
        }
      </small>
    </div>
    if may_edit {
      <button class="ghost small" aria-label="Rename {source.name}" on.click={@is_renaming = true}>
        "Rename"
      </button>
    }
    if may_merge {
      <button class="ghost small" aria-label="Merge {source.name}" on.click={on.merge()}>
        "Merge"
      </button>
    }
    if may_edit and users.is_empty() {
      <button
        class="ghost small"
        aria-label="Delete {source.name}"
        on.click={
          if await dialog.confirm("Delete {source.name}?", accept: "Delete", is_destructive: true) {
            await Server.sources.delete(@decision.seen)
          }
        }
      >
        "Delete"
      </button>
    }
    if @is_renaming {
      <RenameSourceDialog source={source} on.close={@is_renaming = false}/>
    }
  </li>
}

view NewSourceDialog(quantity_id: Str, on.close) {
  <dialog.Dialog aria-label="New source" on.close={on.close()}>
    <form
      on.submit={
        _ = await Server.sources.add(quantity_id, form)
        on.close()
      }
    >
      <h2>"Add a source"</h2>
      <Field label="Name" name="name" required placeholder="MILC ensembles" autocomplete="off"/>
      <FormButtons accept="Add" on.cancel={on.close()}/>
    </form>
  </dialog.Dialog>
}

view RenameSourceDialog(source: Source, on.close) {
  var draft = Draft.of(source.name)

  <dialog.Dialog aria-label="Source" on.close={on.close()}>
    <form
      edits={edit @draft}
      key={source.id}
      on.submit={
        await Server.sources.rename(source.id, form)
        on.close()
      }
    >
      <h2>"Rename the source"</h2>
      <Field label="Name" value={edit @draft} required/>
      <p class="muted">"The results that use it keep their grades."</p>
      <FormButtons accept="Save" on.cancel={on.close()}/>
    </form>
  </dialog.Dialog>
}

view MergeForm(report: Report, spare: Source, on.close) {
  var kept_id = ""
  live users = users_of(report, spare.id)
  live result_ids = @users.map(it => it.id).sorted()
  live shown = Spare { id: spare.id, name: spare.name, result_ids: @result_ids }
  live versions = watching.versions_of(@shown)

  <form
    class="merge"
    on.submit={
      await Server.sources.merge(@versions.seen, @kept_id) catch e {
        _ = await @versions.note_failure(e)
        fail e
      }
      await on.close()
    }
  >
    <h2>"Merge {spare.name} into another source?"</h2>
    <label>
      "Source to keep"
      <select value={edit @kept_id} required>
        <option value="">"Choose a source"</option>
        for other in report.sources if other.id != spare.id {
          <option value={other.id}>{other.name}</option>
        }

        // This leaves the choice to the editor, and the server refuses the merge until then.
        if @kept_id != "" and not report.sources.any(it => it.id == @kept_id) {
          <option value={@kept_id}>"A deleted source"</option>
        }
      </select>
    </label>
    if @users.is_empty() {
      <p class="moved">"No result uses {spare.name}."</p>
    } else {
      <p class="moved">
        "This moves {@users.size.with_noun("result", "results")} to the source that you keep: "
        "{@users.map(it => it.details.label).join(", ")}."
      </p>
      <p class="alert warning">
        "A result that's moved is out of the average until its green or amber grades are confirmed, and you won't be able to grade it yourself."
      </p>
    }
    <p class="muted">"{spare.name} will be gone, and this can't be undone."</p>
    <FormButtons accept="Merge" on.cancel={on.close()}/>
  </form>
}
