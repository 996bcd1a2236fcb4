// A quantity's results, with a column for each criterion.
import browser
import fields
import icons { Icon }
import locale
import time
import extra/data_table { Column }
import widgets/toasts
import ../../src/reports { Rated, Report }
import ./exports
import ./marks { GradeMark, StatusBadge }

// What the table sorts, filters and searches by. `at` is the result's position in the report.
data Row {
  id: Text,
  at: Int,
  label: Text,
  authors: Text,
  published: time.Date,
  value: F64,
  status: Text,
}

Row is fields.Fields

fn row_of(at: Int, rated: Rated) -> Row {
  Row {
    id: rated.id,
    at,
    label: rated.details.label,
    authors: rated.authors.join(", "),
    published: rated.details.published,
    value: rated.details.measurement.estimate().value,
    status: rated.status.title,
  }
}

fn columns_of(report: Report) -> List<Column> {
  var columns: List<Column> = [
    data_table.column("label", "Result", cell_class: "wrap", also_shows: ["authors"]),
    data_table.column("published", "Published"),
    data_table.column("value", "Value"),
  ]
  for criterion in report.criteria {
    columns.push(data_table.column(criterion.id, criterion.wording.name, has_data: false))
  }

  columns.push(data_table.column("status", "Status", filter: true))
  columns
}

pub view ResultsTable(report: Report) {
  live rows = List.filled_by(report.results.size, at => row_of(at, report.results[at]))
  live columns = columns_of(report)
  live table = data_table.table(@rows, row => row.id, @columns, default_sort: "-published")

  <data_table.DataTable table={@table} label="Results" empty="No results have been entered yet.">
    view cell(row, field) {
      if report.results.get(row.at) is some(rated) {
        <Cell report={report} rated={rated} field={field}/>
      }
    }
    view buttons() { <ExportButtons report={report}/> }
  </data_table.DataTable>
}

view ExportButtons(report: Report) {
  <button
    class="ghost"
    on.click={Files.download(File([exports.as_csv(report)], "{report.quantity.details.name}.csv"))}
  >
    <Icon name={icons.download}/>"Download CSV"
  </button>
  <button
    class="ghost"
    on.click={
      if await Clipboard.write(exports.as_latex(report)) {
        toasts.show("The table has been copied.", kind: :success)
      } else {
        toasts.show("This browser wouldn't copy the table.", kind: :error)
      }
    }
  >
    <Icon name={icons.clipboard}/>"Copy as LaTeX"
  </button>
}

view Cell(report: Report, rated: Rated, field: Str) {
  match field {
    "label" => {
      <a href="/results/{rated.id}">{rated.details.label}</a>
      <div><small class="muted">{rated.authors.join(", ")}</small></div>
    }
    "published" => "{locale.date(rated.details.published)}"
    "value" => "{rated.details.measurement.written()}"
    "status" => <span data-tip={rated.reason}><StatusBadge status={rated.status}/></span>
    else => for i, criterion in report.criteria if criterion.id == field {
      <GradeMark criterion={criterion.wording.name} grade={rated.grades[i]}/>
    }
  }
}
