expect escaped(`[A&B]_2 \x{5%}^`) == `{[}A\&B]\_2 \textbackslash{}x\{5\%\}\^{}`
expect math("-7.10E-8") == `-7.10 \times 10^{-8}`

expect rounded_math(Rounded { value: "7.1", uncertainty: "1.2", power: 9 })
  == `(7.1 \pm 1.2) \times 10^{9}`

// ## What plain pdfLaTeX can set

// The letters in Unicode's order, which has a final sigma and a gap in its place among the
// capitals.
const greek_names = """
  alpha beta gamma delta varepsilon zeta eta theta iota kappa lambda mu nu xi omicron pi rho
  varsigma sigma tau upsilon varphi chi psi omega
  """

// LaTeX has no command for a capital that looks like a Latin one, or for an omicron.
const capitals = `A B $\Gamma$ $\Delta$ E Z H $\Theta$ I K $\Lambda$ M N $\Xi$ O $\Pi$ P - $\Sigma$ T $\Upsilon$ $\Phi$ X $\Psi$ $\Omega$`

test "each letter of the Greek alphabet is written as LaTeX has it" {
  for i, name in greek_names.words().list() {
    small = if name == "omicron" { Text("$o$") } else { "$\\{name}$" }
    expect escaped("{Char(0x3b1 + i)}") == small
  }

  for i, capital in capitals.words().list() {
    expect capital == "-" or escaped("{Char(0x391 + i)}") == capital
  }
}

expect escaped("\u{b5}<|>") == `$\mu$$<$$|$$>$`
expect escaped("ϵϑϖϱϕ") == `$\epsilon$$\vartheta$$\varpi$$\varrho$$\phi$`
expect escaped("Jülich ± ħ") == "Jülich ± ħ"
