// A quantity's results, as a spreadsheet or as a table for a paper.
import csv
import ../../share/estimate { Estimate, Rounded }
import ../../share/measurement { Measurement, plain }
import ../../src/reports { Report }
import ../../src/standing { Grade }
import ./marks { grade_title }
import ./sharing

const stretched_title = "With stretched uncertainty"

pub fn as_csv(report: Report) -> Text {
  unit = report.quantity.details.unit
  var sheet = csv.Writer.for_people(',')
  for title in ["Result", "Value", "Uncertainty", "Unit", "Published", "Reference", "Authors"] {
    sheet.write_cell(title)
  }

  for criterion in report.criteria { sheet.write_cell(criterion.wording.name) }
  for title in ["Status", "Reason", "Parts"] { sheet.write_cell(title) }
  sheet.end_row()

  for rated in report.results {
    details = rated.details
    measured = details.measurement
    var cells: List<Text> = [details.label, plain(measured.value), unrounded_total(measured), unit]
    cells += ["{details.published}", details.reference, rated.authors.join("; ")]
    for grade in rated.grades { cells.push(grade_title(grade)) }
    cells += [rated.status.title, rated.reason, sharing.written_parts(report.sources, measured)]
    sheet.write_row(cells)
  }

  // The other cells are blank: three before the grades, and three after.
  blanks = List.filled(report.criteria.size + 6, Text(""))
  if report.average is some(average) {
    sheet.write_row(estimate_cells("Average", average.estimate, unit) + blanks)
    if average.misfit is some(misfit) {
      cells: List<Text> = ["χ² per degree of freedom", "{misfit}", "", ""]
      sheet.write_row(cells + blanks)
    }

    if average.stretched() is some(wider) {
      sheet.write_row(estimate_cells(stretched_title, wider, unit) + blanks)
    }
  }

  // Without this mark, Excel doesn't read the file as UTF-8.
  "\u{feff}{sheet.take_text()}"
}

fn estimate_cells(title: Str, found: Estimate, unit: Str) -> List<Text> {
  [title, "{found.value}", "{found.uncertainty}", unit]
}

fn unrounded_total(measured: Measurement) -> Text {
  if measured.sizes() is [only] { only } else { "{measured.estimate().uncertainty}" }
}

// ## LaTeX

pub fn as_latex(report: Report) -> Text {
  unit = report.quantity.details.unit
  heading = if unit.is_blank() { Text("Value") } else { "Value ({escaped(unit)})" }
  var lines: List<Text> = [
    "% This table needs the packages amssymb and xcolor.",
    "\\begin\{tabular}\{l{"c".repeat(report.criteria.size)}rl}",
    row("Result", report.criteria.map(it => escaped(it.wording.name)), heading, "Status"),
    `\hline`,
  ]

  for rated in report.results {
    measured = rated.details.measurement
    numbers = "${math(plain(measured.value))} \\pm {measured.sizes().map(math).join(` \pm `)}$"
    symbols = rated.grades.map(grade => Text(symbol(grade)))
    lines.push(row(escaped(rated.details.label), symbols, numbers, rated.status.title))
  }

  lines.push(`\hline`)
  if report.average is some(average) {
    blanks = report.criteria.map(_ => Text(""))
    lines.push(row("Average", blanks, "${rounded_math(average.estimate.rounded())}$", ""))
    if average.misfit is some(misfit) {
      lines.push(row(`$\chi^2$ per degree of freedom`, blanks, "${misfit.to_fixed(2)}$", ""))
    }

    if average.stretched() is some(wider) {
      lines.push(row(stretched_title, blanks, "${rounded_math(wider.rounded())}$", ""))
    }
  }

  lines.push(`\end{tabular}`)
  lines.join("\n")
}

fn row(label: Str, grades: [Text], numbers: Str, status: Str) -> Text {
  "{label}{grades.map(it => " & {it}").join("")} & {numbers} & {status} \\\\"
}

table symbol(grade: Grade?) -> Str {
  some(:green) => `\textcolor{green!60!black}{$\bigstar$}`
  some(:amber) => `\textcolor{orange}{$\bullet$}`
  some(:red)   => `\textcolor{red}{$\blacksquare$}`
  none         => "--"
}

fn math(number: Str) -> Text {
  match number.lower_ascii().cut('e') {
    (digits, some(power)) => "{digits} \\times 10^\{{power}}"
    (digits, none) => digits
  }
}

fn rounded_math(rounded: Rounded) -> Text {
  both = "{rounded.value} \\pm {rounded.uncertainty}"
  if rounded.power == 0 { both } else { "({both}) \\times 10^\{{rounded.power}}" }
}

fn escaped(text: Str) -> Text {
  var safe = ""
  for letter in text.chars {
    match letter {
      '\\' => safe.add(`\textbackslash{}`)
      '~' | '^' => safe.add("\\{letter}\{}")
      '&' | '%' | '$' | '#' | '_' | '{' | '}' => safe.add("\\{letter}")
      // At the start of a row, the \\ before it would take one of these as an option.
      '[' | '*' => safe.add("\{{letter}}")
      // Outside math, its default font has other signs in their places.
      '<' | '>' | '|' => safe.add("${letter}$")
      else => if greek(letter) is some(command) {
        safe.add(command)
      } else {
        safe.push_char(letter)
      }
    }
  }

  safe
}

// Plain pdfLaTeX only has Greek in math, and not the capitals that look like Latin ones. The micro
// sign is a separate character from μ.
table greek(letter: Char) -> Str? {
  'α'             => `$\alpha$`
  'β'             => `$\beta$`
  'γ'             => `$\gamma$`
  'δ'             => `$\delta$`
  'ε'             => `$\varepsilon$`
  'ζ'             => `$\zeta$`
  'η'             => `$\eta$`
  'θ'             => `$\theta$`
  'ι'             => `$\iota$`
  'κ'             => `$\kappa$`
  'λ'             => `$\lambda$`
  'μ' or '\u{b5}' => `$\mu$`
  'ν'             => `$\nu$`
  'ξ'             => `$\xi$`
  'ο'             => `$o$`
  'π'             => `$\pi$`
  'ρ'             => `$\rho$`
  'ς'             => `$\varsigma$`
  'σ'             => `$\sigma$`
  'τ'             => `$\tau$`
  'υ'             => `$\upsilon$`
  'φ'             => `$\varphi$`
  'χ'             => `$\chi$`
  'ψ'             => `$\psi$`
  'ω'             => `$\omega$`
  'ϵ'             => `$\epsilon$`
  'ϑ'             => `$\vartheta$`
  'ϖ'             => `$\varpi$`
  'ϱ'             => `$\varrho$`
  'ϕ'             => `$\phi$`
  'Α'             => `A`
  'Β'             => `B`
  'Γ'             => `$\Gamma$`
  'Δ'             => `$\Delta$`
  'Ε'             => `E`
  'Ζ'             => `Z`
  'Η'             => `H`
  'Θ'             => `$\Theta$`
  'Ι'             => `I`
  'Κ'             => `K`
  'Λ'             => `$\Lambda$`
  'Μ'             => `M`
  'Ν'             => `N`
  'Ξ'             => `$\Xi$`
  'Ο'             => `O`
  'Π'             => `$\Pi$`
  'Ρ'             => `P`
  'Σ'             => `$\Sigma$`
  'Τ'             => `T`
  'Υ'             => `$\Upsilon$`
  'Φ'             => `$\Phi$`
  'Χ'             => `X`
  'Ψ'             => `$\Psi$`
  'Ω'             => `$\Omega$`
  else            => none
}
