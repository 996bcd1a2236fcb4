// One result: where it stands, and how each reviewer has graded it.
import drafts
import locale
import ../../share/measurement { plain }
import ../../src/account
import ../../src/reports { Rated }
import ../../src/result_reports { Opinion, ResultReport }
import ../../src/results { Entry }
import ../../src/reviews
import ../../src/sources { Source }
import ./layout { BackLink, Shell }
import ./marks { GradeLabel, GradeMark, StatusBadge }
import ./references
import ./result_forms { DeleteResultButton }
import ./review_form { ReviewForm, Withdrawals }
import ./sharing

view ResultScreen(id: Text) at "/results/{id}" in Shell {
  live report = await Server.result_reports.get(id)
  live me = await Server.account.me()
  live sheet = await Server.reviews.mine(id)
  live rated = @report.rated
  live to_confirm =
    @report.opinions.first_where(it => it.reviewer_id == @me.id and it.bearing is :outdated)

  <title>"{@rated.details.label} · {@report.quantity.details.name}"</title>
  <main class="flow">
    <header>
      <hgroup>
        <BackLink href="/quantities/{@report.quantity.id}" label={@report.quantity.details.name}/>
        <h1>{@rated.details.label}</h1>
      </hgroup>
      if @me.is_editor {
        if @report.opinions.is_empty() {
          <DeleteResultButton
            entry={Entry { id, details: @rated.details }}
            quantity_id={@report.quantity.id}
          />
        }
        <a class="button" href="/results/{id}/edit">"Edit result"</a>
      }
    </header>
    <dl class="stats standing">
      <div>
        <dt>"Published value"</dt>
        <dd class="figure">
          "{@rated.details.measurement.written()} {@report.quantity.details.unit}"
        </dd>
      </div>
      <div>
        <dt>"Status"</dt>
        <dd
          class="figure"
          class.primary={@rated.status is :averaged}
          class.danger={@rated.status is :red}
        >
          {@rated.status.title}
        </dd>
        <dd>{@rated.reason}</dd>
      </div>
    </dl>
    if not @rated.details.measurement.parts.is_empty() { <Parts report={@report}/> }
    <Facts report={@report}/>
    <div class="columns">
      <Grades report={@report}/>
      if @sheet.refusal is some(refusal) {
        <div class="card stack refusal">
          <h2>"Your grades"</h2>
          <p class="muted">{refusal}</p>
          if @sheet.may_withdraw { <Withdrawals sheet={@sheet}/> }
          <a href="/quantities/{@report.quantity.id}?tab=criteria">"See what earns each grade"</a>
        </div>
      } else if not @report.criteria.is_empty() {
        <ReviewForm sheet={@sheet} to_confirm={@to_confirm}/>
      }
    </div>
    <drafts.UnsavedDrafts/>
  </main>
}

view Parts(report: ResultReport) {
  <dl class="card parts" aria-label="Parts of the uncertainty">
    for part in report.rated.details.measurement.parts {
      <div>
        <dt>{part.name}</dt>
        <dd>
          "± {plain(part.size)} "
          <span class="muted">{sharing.origin(report.sources, part.source_id)}</span>
        </dd>
      </div>
    }
  </dl>
}

view Facts(report: ResultReport) {
  live details = report.rated.details

  <dl class="card facts">
    <div><dt>"Published"</dt><dd>{locale.date(@details.published)}</dd></div>
    if not @details.reference.is_blank() {
      <div>
        <dt>"Reference"</dt>
        <dd>
          if references.link_to(@details.reference) is some(link) {
            <a href={link} target="_blank" rel="noreferrer">{@details.reference}</a>
          } else {
            "{@details.reference}"
          }
        </dd>
      </div>
    }
    <div>
      <dt>"Authors in the group"</dt>
      <dd>
        if report.rated.authors.is_empty() { "None" } else { "{report.rated.authors.join(", ")}" }
      </dd>
    </div>
    if report.replaces is some(earlier) { <Relative title="Replaces" rated={earlier}/> }
    for later in report.updates { <Relative title="Updated by" rated={later}/> }
  </dl>
}

view Relative(title: Str, rated: Rated) {
  <div>
    <dt>{title}</dt>
    <dd>
      <a href="/results/{rated.id}">{rated.details.label}</a>" "<StatusBadge status={rated.status}/>
    </dd>
  </div>
}

view Grades(report: ResultReport) {
  <section>
    <hgroup><h2>"Grades"</h2><p>"On each criterion, the worst grade decides."</p></hgroup>
    if report.criteria.is_empty() {
      <p class="empty">"An editor has yet to add this quantity's criteria."</p>
    }
    for i, criterion in report.criteria {
      <div class="verdict">
        <div class="row">
          <h3>{criterion.wording.name}</h3>
          <span class="end worst"><GradeLabel grade={report.rated.grades[i]}/></span>
        </div>
        for opinion in report.opinions
            if opinion.criterion_id == criterion.id
            key opinion.reviewer_id {
          <OpinionRow
            criterion={criterion.wording.name}
            opinion={opinion}
            sources={report.sources}
          />
        }
      </div>
    }
  </section>
}

view OpinionRow(criterion: Str, opinion: Opinion, sources: [Source]) {
  // The total may be the same as today's.
  live parts = sharing.written_parts(sources, opinion.measurement)
  live in_parts = if @parts.is_empty() { Text("") } else { " ({@parts})" }

  <div class="opinion" class.set-aside={opinion.bearing is not :counts}>
    <GradeMark criterion={criterion} grade={opinion.grade}/>
    <p>
      {opinion.reviewer}
      if not opinion.reason.is_blank() { <span class="muted">" · {opinion.reason}"</span> }
      match opinion.bearing {
        :counts => ""
        :by_author => <small class="warning">
          "Not counted, since they're now named as an author."
        </small>
        :outdated if not opinion.has_same_unit => <small class="warning">
          "Given for {opinion.measurement.written()} {opinion.unit}{@in_parts} before the unit changed, and not counted until it's confirmed."
        </small>
        :outdated => <small class="warning">
          "Given for {opinion.measurement.written()}{@in_parts}, and not counted until it's confirmed."
        </small>
      }
    </p>
  </div>
}
