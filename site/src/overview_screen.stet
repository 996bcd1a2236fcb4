// The first screen, which lists the quantities.
import ../../src/quantities
import ./layout { Layout }

view OverviewScreen() at "/" in Layout {
  live listed = await Server.quantities.list()

  <header>
    <h1>"Averages"</h1>
    <button on.click={Server.sign_out("/")}>"Sign out"</button>
  </header>
  <ul class="list">
    for quantity in @listed { <li><h2>{quantity.details.name}</h2></li> }
  </ul>
}
