// Every result with its error bar, against the band of the average. One that's left out says why.
import ../../share/estimate { Estimate }
import ../../src/reports { Rated, Report }
import ../../src/standing { Grade }
import ./axis { Axis }
import ./marks { GradeLabel, GradeMark }
import ./sharing

pub view Chart(report: Report) {
  var is_zoomed = false
  live average = report.average?.estimate
  live scale = if @is_zoomed and @average is some(center) {
    some(axis.near(center))
  } else {
    axis.around(report.results.map(it => it.details.measurement.estimate()))
  }

  if @scale is some(scale) {
    <figure class="chart" aria-label="The results and their average">
      <Ticks scale={scale} unit={report.quantity.details.unit} is_top={true}/>
      if @average is some(average) {
        <div class="line mean">
          <strong>"Recommended average"</strong>
          <Plot scale={scale} band={average}><ErrorBar scale={scale} estimate={average}/></Plot>
          <strong class="numbers">{average.written()}</strong>
        </div>
      }
      <Group title="In the average" is_averaged={true} report={report} scale={scale}/>
      <Group title="Left out" is_averaged={false} report={report} scale={scale}/>
      <Ticks scale={scale} unit={report.quantity.details.unit} is_top={false}/>
      <figcaption class="row">
        <Legend report={report}/>
        if @average is not none {
          <label class="end">
            <input type="checkbox" role="switch" checked={edit @is_zoomed}/>"Zoom in on the average"
          </label>
        }
      </figcaption>
    </figure>
  } else {
    <p class="empty">"No results have been entered yet."</p>
  }
}

view Group(title: Str, is_averaged: Bool, report: Report, scale: Axis) {
  live listed = report.results.filter(it => (it.status is :averaged) == is_averaged)

  if not @listed.is_empty() {
    <div class="line group">
      <h2>{title}</h2><Plot scale={scale} band={report.average?.estimate}/>
    </div>
  }
  for rated in @listed {
    <ResultLine rated={rated} report={report} scale={scale}/>
  }
}

view ResultLine(rated: Rated, report: Report, scale: Axis) {
  live used = sharing.source_names(report.sources, rated.details.measurement)

  <div class="line result is-{rated.status.name}">
    <div class="name">
      <a href="/results/{rated.id}">{rated.details.label}</a>
      <span class="marks">
        for i, criterion in report.criteria {
          <GradeMark criterion={criterion.wording.name} grade={rated.grades[i]}/>
        }
      </span>
      if not @used.is_empty() { <small class="uses">"Uses {@used.join(", ")}"</small> }
    </div>
    <Plot scale={scale} band={report.average?.estimate}>
      <ErrorBar scale={scale} estimate={rated.details.measurement.estimate()}/>
    </Plot>
    <div class="numbers">
      <span>{rated.details.measurement.written()}</span>
      <small class="reason">{rated.reason}</small>
      for i, objection in rated.objections key i {
        <small class="objection">"“{objection}”"</small>
      }
    </div>
  </div>
}

// One line's strip of the plot. The strips touch, so the grid and the band run through them all.
view Plot(scale: Axis, band: Estimate?, children: view()) {
  <div class="plot">
    <svg aria-hidden="true">
      if band is some(average) {
        (left, middle, right) =
          (scale.place(average.low()), scale.place(average.value), scale.place(average.high()))
        <rect class="band" x="{left}%" width="{(right - left).round_to(2)}%" height="100%"/>
        <line class="center" x1="{middle}%" x2="{middle}%" y2="100%"/>
      }
      for i, tick in scale.ticks() key i {
        <line class="rule" x1="{tick.place}%" x2="{tick.place}%" y2="100%"/>
      }
      children()
    </svg>
  </div>
}

view ErrorBar(scale: Axis, estimate: Estimate) {
  live middle = scale.place(estimate.value)

  <line
    class="bar"
    x1="{scale.place(estimate.low())}%"
    x2="{scale.place(estimate.high())}%"
    y1="50%"
    y2="50%"
  />
  for i, end in [estimate.low(), estimate.high()] if scale.has(end) key i {
    <svg x="{scale.place(end)}%" y="50%"><path class="cap" d="M0 -5V5"/></svg>
  }
  if scale.has(estimate.value) {
    <circle cx="{@middle}%" cy="50%" r="4.5"/>
  } else {
    <svg x="{@middle}%" y="50%">
      <path class="arrow" class.leftward={@middle == 0.0} d="M0 0L-9 -5V5Z"/>
    </svg>
  }
}

view Ticks(scale: Axis, unit: Str, is_top: Bool) {
  <div class="line ticks" class.top={is_top}>
    <div class="plot">
      <svg aria-hidden="true">
        for i, tick in scale.ticks() key i { <text x="{tick.place}%" y="20">{tick.label}</text> }
      </svg>
    </div>
    <small class="numbers muted">{unit}</small>
  </div>
}

view Legend(report: Report) {
  <div class="legend muted">
    <p>"Bars reach one standard deviation each way. Only filled points are averaged."</p>
    if not report.criteria.is_empty() {
      <p class="row">
        for grade in Grade.all { <GradeLabel grade={grade}/> }
        <GradeLabel grade={none}/>
        <span>"In order: {report.criteria.map(it => it.wording.name).join(", ")}"</span>
      </p>
    }
  </div>
}
