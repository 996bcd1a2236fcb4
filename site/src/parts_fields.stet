// The rows in which an editor gives an uncertainty in parts.
import editing { Draft }
import icons { Icon }
import extra/sortable { Sortable }
import ../../share/measurement { Measurement, Part, max_parts }
import ../../src/sources { Source }
import ./layout { Field }

// What the sortable list knows of a row.
data Handle { id: Text, name: Text }

pub view PartsFields(edit measured: Draft<Measurement>, sources: [Source], in_unit: Str) {
  // The first part takes the total's place, and starts with its size.
  fn add_part() {
    total = @measured.uncertainty.value()
    edit part = @measured.parts.add()
    part.id.set(u32(Random.below(1 << 32)))
    if total is some(size) { part.size.set(size) }
    @measured.uncertainty.set(none)
  }

  <div
    class="parts"
    role="group"
    aria-label="Uncertainty in parts"
    form-part={edit @measured.parts}
  >
    if not @measured.parts.is_empty() {
      <Sortable
        items={@measured.parts.map(part => Handle { id: part.id.text(), name: part.name.text() })}
        id={handle => handle.id}
        name={handle => handle.name}
        label="Parts of the uncertainty"
        by_handle_only={true}
        on.move={
          moved = @measured.parts.remove(value.from.index)
          @measured.parts.insert(value.to.index, moved)
        }
      >
        view row(handle) {
          at = @measured.parts.find_where(it => it.id.text() == handle.id) else return
          <PartRow
            part={edit @measured.parts[at]}
            number={at + 1}
            sources={sources}
            in_unit={in_unit}
            on.remove={_ = @measured.parts.remove(at)}
          />
        }
      </Sortable>
    }
    <div class="row">
      <button
        type="button"
        class="small"
        disabled={@measured.parts.size >= max_parts}
        on.click={add_part()}
      >
        <Icon name={icons.plus}/>
        if @measured.parts.is_empty() { "Give the uncertainty in parts" } else { "Add a part" }
      </button>
      <small class="muted">
        if @measured.parts.size >= max_parts {
          "An uncertainty can have ten parts at most."
        } else if @measured.value() is some(whole) and whole.parts.size > 1 {
          "In quadrature, that's {whole.written()}."
        }
      </small>
    </div>
  </div>
}

view PartRow(edit part: Draft<Part>, number: Int, sources: [Source], in_unit: Str, on.remove) {
  <div class="part">
    <Field label="Part {number}" value={edit @part.name} required placeholder="stat"/>
    <Field
      label="Size{in_unit}"
      aria-label="Size of part {number}"
      value={edit @part.size}
      required
    />
    <div>
      <label>
        "Source"
        <select aria-label="Source of part {number}" value={edit @part.source_id}>
          <option value="">"Not shared"</option>
          for source in sources { <option value={source.id}>{source.name}</option> }

          // This leaves the choice to the editor, and the server refuses the part until then.
          if @part.source_id.value() is some(id) and not sources.any(it => it.id == id) {
            <option value={id}>"A deleted source"</option>
          }
        </select>
      </label>
    </div>
    <button
      type="button"
      class="ghost icon"
      aria-label="Remove part {number}"
      on.click={on.remove()}
    >
      <Icon name={icons.x}/>
    </button>
  </div>
}
