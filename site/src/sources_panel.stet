// A quantity's shared sources of uncertainty, with the results that use each.
import calls
import editing { Draft }
import icons { Icon }
import widgets/dialog
import ../../src/reports { Rated, Report }
import ../../src/sources { Source }
import ./layout { Field, FormButtons }

pub view SourcesPanel(report: Report, may_edit: Bool) {
  var is_adding = false

  <div class="stack">
    <p class="muted">
      "Parts of an uncertainty that have the same source are taken to be fully correlated."
      if may_edit { " A source can't be deleted while a result uses it." }
    </p>
    if report.sources.is_empty() {
      <p class="empty">"There are no sources yet, so the results are taken to be independent."</p>
    } else {
      <ul class="list sources">
        for source in report.sources {
          users = report.results.filter(
            rated => rated.details.measurement.parts.any(it => it.source_id == source.id)
          )
          <SourceRow source={source} users={users} may_edit={may_edit}/>
        }
      </ul>
    }
    if may_edit {
      <div>
        <button on.click={@is_adding = true}><Icon name={icons.plus}/>"Add a source"</button>
      </div>
    }
  </div>
  if @is_adding {
    <NewSourceDialog quantity_id={report.quantity.id} on.close={@is_adding = false}/>
  }
}

view SourceRow(source: Source, users: [Rated], may_edit: Bool) {
  live decision = calls.deciding_on(source)
  var is_renaming = false

  <li>
    <div>
      <b>{source.name}</b>
      <small>
        if users.is_empty() { "No result uses it" } else { "Used by " }
        for i, rated in users {
          if i > 0 { ", " }
          <a href="/results/{rated.id}">{rated.details.label}</a>
        }
      </small>
    </div>
    if may_edit {
      <button class="ghost small" aria-label="Rename {source.name}" on.click={@is_renaming = true}>
        "Rename"
      </button>
    }
    if may_edit and users.is_empty() {
      <button
        class="ghost small"
        aria-label="Delete {source.name}"
        on.click={
          if await dialog.confirm("Delete {source.name}?", accept: "Delete", is_destructive: true) {
            await Server.sources.delete(@decision.seen)
          }
        }
      >
        "Delete"
      </button>
    }
    if @is_renaming {
      <RenameSourceDialog source={source} on.close={@is_renaming = false}/>
    }
  </li>
}

view NewSourceDialog(quantity_id: Str, on.close) {
  <dialog.Dialog aria-label="New source" on.close={on.close()}>
    <form
      on.submit={
        _ = await Server.sources.add(quantity_id, form)
        on.close()
      }
    >
      <h2>"Add a source"</h2>
      <Field label="Name" name="name" required placeholder="MILC ensembles" autocomplete="off"/>
      <FormButtons accept="Add" on.cancel={on.close()}/>
    </form>
  </dialog.Dialog>
}

view RenameSourceDialog(source: Source, on.close) {
  var draft = Draft.of(source.name)

  <dialog.Dialog aria-label="Source" on.close={on.close()}>
    <form
      edits={edit @draft}
      key={source.id}
      on.submit={
        await Server.sources.rename(source.id, form)
        on.close()
      }
    >
      <h2>"Rename the source"</h2>
      <Field label="Name" value={edit @draft} required/>
      <p class="muted">"The results that use it keep their grades."</p>
      <FormButtons accept="Save" on.cancel={on.close()}/>
    </form>
  </dialog.Dialog>
}
