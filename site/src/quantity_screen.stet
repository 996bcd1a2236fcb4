// One quantity, with its average and all that goes into it.
import icons { Icon }
import widgets/tabs
import ../../share/average { Average }
import ../../src/account
import ../../src/reports { Report }
import ../../src/sources { Source }
import ./chart { Chart }
import ./criteria_panel { CriteriaPanel }
import ./history_list { HistoryList }
import ./layout { Shell }
import ./quantity_forms { DeleteQuantityButton, EditQuantityDialog }
import ./results_table { ResultsTable }
import ./sharing
import ./sources_panel { SourcesPanel }

table Tab  | title: Str {
  chart    | "Chart"
  grades   | "Grades"
  criteria | "Criteria"
  sources  | "Sources"
  history  | "History"
}

view QuantityScreen(id: Text, edit tab: Tab = :chart) at "/quantities/{id}" in Shell {
  live report = await Server.reports.of_quantity(id)
  live me = await Server.account.me()

  <title>{@report.quantity.details.name}</title>
  <main class="flow">
    <Heading report={@report} may_edit={@me.is_editor}/>
    <AverageFigures report={@report}/>
    if @report.average is some(average) and not average.budget.is_empty() {
      <Budget average={average} sources={@report.sources}/>
    }
    <tabs.Tabs
      id="views"
      aria-label="Views"
      items={Tab.all}
      selected={@tab}
      on.select={@tab = value}
    >
      view label(item) { {item.title} }
    </tabs.Tabs>
    <tabs.Panel id="views">
      match @tab {
        :chart => <Chart report={@report}/>
        :grades => <ResultsTable report={@report}/>
        :criteria => <CriteriaPanel report={@report} may_edit={@me.is_editor}/>
        :sources => <SourcesPanel report={@report} may_edit={@me.is_editor}/>
        :history => <HistoryList quantity_id={id}/>
      }
    </tabs.Panel>
  </main>
}

view Heading(report: Report, may_edit: Bool) {
  live quantity = report.quantity
  var is_editing = false

  <header>
    <hgroup><h1>{@quantity.details.name}</h1><p>{@quantity.details.description}</p></hgroup>
    if may_edit {
      if report.results.is_empty() { <DeleteQuantityButton quantity={@quantity}/> }
      <button class="ghost" on.click={@is_editing = true}>"Edit quantity"</button>
      <a class="button primary" href="/quantities/{@quantity.id}/new-result">
        <Icon name={icons.plus}/>"Enter a result"
      </a>
    }
  </header>
  if @is_editing {
    <EditQuantityDialog
      quantity={@quantity}
      grades_at_stake={report.grades_at_stake}
      on.close={@is_editing = false}
    />
  }
}

view AverageFigures(report: Report) {
  live unit = report.quantity.details.unit

  <dl class="stats average">
    <div class="recommended">
      <dt>"Recommended average"</dt>
      if report.average is some(average) {
        <dd class="figure">"{average.estimate.written()} {@unit}"</dd>
        <dd>"Weighted by 1/σ²"</dd>
      } else {
        <dd class="figure muted">"None yet"</dd>
        <dd>"No result qualifies"</dd>
      }
    </div>
    <div>
      <dt>"Results averaged"</dt>
      <dd class="figure">"{report.average?.count else 0} of {report.results.size}"</dd>
      <dd>"{report.results.count(it => it.status is :ungraded)} awaiting grades"</dd>
    </div>
    if report.average is some(average) and average.misfit is some(misfit) {
      <div>
        <dt>"χ² per degree of freedom"</dt>
        <dd class="figure">{misfit.to_fixed(2)}</dd>
        if average.stretched() is some(wider) {
          <dd class="warning">"Allowing for the scatter: {wider.written()}"</dd>
        } else if not average.has_shared_source {
          <dd>"The results agree"</dd>
        }
        if average.has_shared_source { <dd>"χ² ignores shared sources"</dd> }
      </div>
    }
  </dl>
}

view Budget(average: Average, sources: [Source]) {
  <div class="card row budget" role="group" aria-label="Uncertainty budget">
    <h2>"Uncertainty budget"</h2>
    <ul class="row">
      for i, line in average.budget key i {
        <li>
          <b>{average.estimate.written_in_budget(line.size)}</b>
          " {sharing.origin(sources, line.source_id)}"
        </li>
      }
    </ul>
    <p class="muted end">
      "With nothing shared, it would be {average.estimate.written_in_budget(average.if_independent)}."
    </p>
  </div>
}
