// The dialogs in which an editor adds a quantity, or changes one.
import calls
import editing { Draft }
import router
import widgets/dialog
import ../../src/quantities { Details, Quantity }
import ./layout { Field, FormButtons }

pub view NewQuantityDialog(on.close) {
  var draft = Draft<Details>.blank()

  <dialog.Dialog aria-label="New quantity" on.close={on.close()}>
    <form
      edits={edit @draft}
      key={1}
      on.submit={
        id = await Server.quantities.add(form)
        router.push("/quantities/{id}")
      }
    >
      <h2>"Add a quantity"</h2>
      <QuantityFields details={edit @draft}/>
      <label>
        <input type="checkbox" name="has_usual_criteria" checked/>
        "Start with the usual lattice criteria"
      </label>
      <FormButtons accept="Add" on.cancel={on.close()}/>
    </form>
  </dialog.Dialog>
}

pub view EditQuantityDialog(quantity: Quantity, grades_at_stake: Int, on.close) {
  var draft = Draft.of(quantity.details)

  <dialog.Dialog aria-label="Quantity" on.close={on.close()}>
    <form
      edits={edit @draft}
      key={quantity.id}
      on.submit={
        await Server.quantities.update(quantity.id, form)
        on.close()
      }
    >
      <h2>"Edit the quantity"</h2>
      <QuantityFields details={edit @draft}/>
      if grades_at_stake > 0 and @draft.unit.text() != quantity.details.unit {
        <p class="alert warning" role="alert">
          "Changing the unit suspends {grades_at_stake.with_noun("green or amber grade", "green or amber grades")}. A suspended grade doesn't count until its reviewer confirms it, or the unit is changed back. The numbers aren't converted."
        </p>
      }
      <FormButtons accept="Save" on.cancel={on.close()}/>
    </form>
  </dialog.Dialog>
}

view QuantityFields(edit details: Draft<Details>) {
  <Field label="Name" value={edit @details.name} required placeholder="Kaon decay constant"/>
  <Field label="Unit" value={edit @details.unit} placeholder="MeV, or blank for a pure number"/>
  <label>
    "Description"
    <textarea
      value={edit @details.description}
      placeholder="The scheme, scale and conventions that results are quoted in"
    ></textarea>
  </label>
}

pub view DeleteQuantityButton(quantity: Quantity) {
  live decision = calls.deciding_on(quantity)

  <button
    class="ghost"
    on.click={
      question = "Delete {quantity.details.name}, with its criteria and sources?"
      if await dialog.confirm(question, accept: "Delete", is_destructive: true) {
        await Server.quantities.delete(@decision.seen)
        router.push("/")
      }
    }
  >
    "Delete quantity"
  </button>
}
