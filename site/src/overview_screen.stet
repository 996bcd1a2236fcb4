// The first screen, which lists the quantities.
import icons { Icon }
import ../../src/account
import ../../src/quantities
import ./layout { Shell }
import ./quantity_forms { NewQuantityDialog }

view OverviewScreen() at "/" in Shell {
  live listed = await Server.quantities.list()
  live me = await Server.account.me()
  var is_adding = false

  <main class="flow">
    <header>
      <hgroup>
        <h1>"Recommended averages"</h1>
        <p>"Each is made from the results that are graded on every criterion, and red on none."</p>
      </hgroup>
      if @me.is_editor {
        <button class="primary" on.click={@is_adding = true}>
          <Icon name={icons.plus}/>"Add a quantity"
        </button>
      }
    </header>
    if @listed.is_empty() {
      <p class="empty">
        "There are no quantities yet. An editor adds one and enters its published results, and then reviewers grade them."
      </p>
    }
    <ul class="list">
      for quantity in @listed {
        <li><h2><a href="/quantities/{quantity.id}">{quantity.details.name}</a></h2></li>
      }
    </ul>
  </main>
  if @is_adding { <NewQuantityDialog on.close={@is_adding = false}/> }
}
