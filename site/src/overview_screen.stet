// The first screen, which lists the quantities.
import ../../src/quantities
import ./layout { Shell }

view OverviewScreen() at "/" in Shell {
  live listed = await Server.quantities.list()

  <main class="flow">
    <h1>"Averages"</h1>
    <ul class="list">
      for quantity in @listed { <li><h2>{quantity.details.name}</h2></li> }
    </ul>
  </main>
}
