// One quantity, with its average and all that goes into it.
import ../../src/account
import ../../src/criteria
import ../../src/quantities
import ./criteria_panel { CriteriaPanel }
import ./layout { Shell }
import ./quantity_forms { DeleteQuantityButton, EditQuantityDialog }

view QuantityScreen(id: Text) at "/quantities/{id}" in Shell {
  live quantity = await Server.quantities.get(id)
  live listed = await Server.criteria.list(id)
  live me = await Server.account.me()
  var is_editing = false

  <title>{@quantity.details.name}</title>
  <main class="flow">
    <header>
      <hgroup><h1>{@quantity.details.name}</h1><p>{@quantity.details.description}</p></hgroup>
      if @me.is_editor {
        <DeleteQuantityButton quantity={@quantity}/>
        <button class="ghost" on.click={@is_editing = true}>"Edit quantity"</button>
      }
    </header>
    <CriteriaPanel quantity_id={id} listed={@listed} may_edit={@me.is_editor}/>
  </main>
  if @is_editing {
    <EditQuantityDialog quantity={@quantity} on.close={@is_editing = false}/>
  }
}
