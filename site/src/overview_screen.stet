// The first screen, which has the average of each quantity.
import icons { Icon }
import ../../src/account
import ../../src/reports { Status, Summary }
import ./history_list { HistoryList }
import ./layout { Shell }
import ./quantity_forms { NewQuantityDialog }

view OverviewScreen() at "/" in Shell {
  live listed = await Server.reports.overview()
  live me = await Server.account.me()
  var is_adding = false

  <main class="flow">
    <header>
      <hgroup>
        <h1>"Recommended averages"</h1>
        <p>"Each is made from the results that are graded on every criterion, and red on none."</p>
      </hgroup>
      if @me.is_editor {
        <button class="primary" on.click={@is_adding = true}>
          <Icon name={icons.plus}/>"Add a quantity"
        </button>
      }
    </header>
    if @listed.is_empty() {
      <p class="empty">
        "There are no quantities yet. An editor adds one and enters its published results, and then reviewers grade them."
      </p>
    }
    <div class="quantities">
      for summary in @listed key summary.quantity.id { <QuantityCard summary={summary}/> }
    </div>
    if not @listed.is_empty() {
      <section><h2>"Recent changes"</h2><HistoryList quantity_id={none}/></section>
    }
  </main>
  if @is_adding { <NewQuantityDialog on.close={@is_adding = false}/> }
}

view QuantityCard(summary: Summary) {
  live details = summary.quantity.details
  live counts = Status.all
    .map(status => (status, summary.statuses.count(it => it == status)))
    .filter(it => it.1 > 0)

  <article class="card stack quantity">
    <h2><a href="/quantities/{summary.quantity.id}">{@details.name}</a></h2>
    if summary.average is some(average) {
      <p class="figure">"{average.estimate.written()} {@details.unit}"</p>
    } else {
      <p class="figure muted">"No average yet"</p>
    }
    <div class="tally" aria-hidden="true">
      for (status, count) in @counts key status {
        <span class="is-{status.name}" style.flex-grow={count}></span>
      }
    </div>
    <ul class="counts">
      for (status, count) in @counts key status {
        <li class="is-{status.name}">"{count} {status.title.lower_ascii()}"</li>
      }
      if @counts.is_empty() { <li>"No results"</li> }
    </ul>
  </article>
}
