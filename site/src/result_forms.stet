// The screens on which an editor enters a result, or corrects one.
import calls
import editing { Draft }
import router
import text_search
import unicode
import widgets/combobox { Option }
import widgets/dialog
import ../../share/spelling
import ../../src/people { Person }
import ../../src/results { Details, Entry, Listing }
import ./layout { BackLink, Field, FormButtons, Shell }
import ./parts_fields { PartsFields }

view NewResultScreen(id: Text) at "/quantities/{id}/new-result" in Shell {
  live listing = await Server.results.list(id)
  live members = await Server.people.list()
  var draft = Draft<Details>.blank()

  <title>"Enter a result"</title>
  <main class="flow narrow">
    <hgroup>
      <BackLink href="/quantities/{id}" label={@listing.quantity.details.name}/>
      <h1>"Enter a result"</h1>
      <p>"You won't be able to grade a result that you enter."</p>
    </hgroup>
    <form
      edits={edit @draft}
      key={id}
      on.submit={
        result_id = await Server.results.add(id, form)
        router.push("/results/{result_id}")
      }
    >
      <ResultFields details={edit @draft} listing={@listing} members={@members}/>
      <FormButtons accept="Save result" on.cancel={router.push("/quantities/{id}")}/>
    </form>
  </main>
}

view EditResultScreen(id: Text) at "/results/{id}/edit" in Shell {
  live found = await Server.results.get(id)
  live members = await Server.people.list()
  live entry = @found.0
  var draft = Draft.of(@entry.details)

  <title>"Edit {@entry.details.label}"</title>
  <main class="flow narrow">
    <hgroup>
      <BackLink href="/results/{id}" label={@entry.details.label}/>
      <h1>"Edit the result"</h1>
      <p>
        "If you change its value, its uncertainty or a part's source, reviewers have to confirm their green and amber grades before those count again, and you won't be able to grade it yourself."
      </p>
    </hgroup>
    <form
      edits={edit @draft}
      key={id}
      on.submit={
        await Server.results.update(id, form)
        router.push("/results/{id}")
      }
    >
      <ResultFields details={edit @draft} listing={@found.1} members={@members} own_id={id}/>
      <FormButtons accept="Save result" on.cancel={router.push("/results/{id}")}/>
    </form>
  </main>
}

view ResultFields(
  edit details: Draft<Details>,
  listing: Listing,
  members: [Person],
  own_id: Str = "",
) {
  live unit = listing.quantity.details.unit
  live in_unit = if @unit.is_blank() { Text("") } else { " ({@unit})" }

  <div class="columns pair">
    <Field label="Label" value={edit @details.label} required placeholder="ALPHA 24"/>
    <Field label="Published" type="date" value={edit @details.published} required/>
  </div>
  <Field
    label="Reference"
    value={edit @details.reference}
    placeholder="An arXiv id, a DOI or a journal"
  />
  <div class="columns pair">
    <Field label="Value{@in_unit}" value={edit @details.measurement.value} required/>

    // A draft can have both, if someone else splits the total while it's being typed.
    if @details.measurement.parts.is_empty() or @details.measurement.uncertainty.is_on() {
      <Field
        label="Total uncertainty{@in_unit}"
        value={edit @details.measurement.uncertainty}
        required
        placeholder="One standard deviation"
      />
    }
  </div>
  <PartsFields measured={edit @details.measurement} sources={listing.sources} in_unit={@in_unit}/>
  <AuthorPicker author_ids={edit @details.author_ids} members={members}/>
  <div class="hinted">
    <label>
      "Replaces"
      <select value={edit @details.replaces}>
        <option value="">"No earlier result"</option>
        for other in listing.entries.reversed() if other.id != own_id {
          <option value={other.id}>"{other.details.label} ({other.details.published})"</option>
        }
      </select>
    </label>
    <small class="muted">"The earlier result only drops out once this one qualifies."</small>
  </div>
}

view AuthorPicker(edit author_ids: Draft<List<Text>>, members: [Person]) {
  var search = ""

  // The text looks like an author but isn't in the draft, so it stops the form.
  live is_typing = not unicode.trim(@search).is_empty()
  live chosen = (@author_ids.value() else []).map(id => {
    Option { value: id, label: members.first_where(it => it.id == id)?.name else "Former member" }
  })

  live options = options_for(members, @chosen, @search)

  <div class="hinted">
    <label for="authors">"Authors in the group"</label>
    <combobox.MultiSelect
      id="authors"
      form-part={edit @author_ids}
      form-problem={if @is_typing { "Choose a member from the list, or clear this text." }}
      chosen={@chosen}
      options={@options}
      on.search={@search = value}
      on.change={@author_ids.set(value.map(it => it.value).filter(id => id != nobody))}
    >
      // The address tells apart two members who have the same name.
      view row(option) {
        "{option.label} "
        <small class="muted">
          {members.first_where(it => it.id == option.value)?.email else ""}
        </small>
      }
    </combobox.MultiSelect>
    <small class="muted">
      "Name every member who coauthored it. They won't be able to grade it."
    </small>
  </div>
}

// The value of an option that adds no author.
const nobody = ""

// Enter takes the first option, so that's whoever has the whole name that was typed. The list
// leaves them out if they're chosen already, so an option that only says so takes their place.
fn options_for(members: [Person], chosen: [Option], search: Str) -> List<Option> {
  typed = spelling.key(search)
  named = members.filter(it => spelling.key(it.name) == typed).map(it => it.id)
  var options = members
    .filter(it => named.has(it.id) or text_search.contains("{it.name} {it.email}", search))
    .map(it => Option { value: it.id, label: it.name })
    .sorted_by(it => (not named.has(it.value), it.label[..]))

  if chosen.first_where(it => named.has(it.value)) is some(author) {
    options.insert(0, Option { value: nobody, label: "{author.label} is already chosen" })
  }

  options
}

pub view DeleteResultButton(entry: Entry, quantity_id: Str) {
  live decision = calls.deciding_on(entry)

  <button
    class="ghost"
    on.click={
      if await dialog.confirm(
        "Delete {entry.details.label}?",
        accept: "Delete",
        is_destructive: true,
      ) {
        await Server.results.delete(@decision.seen)
        router.push("/quantities/{quantity_id}")
      }
    }
  >
    "Delete result"
  </button>
}
