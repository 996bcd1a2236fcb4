expect escaped(`[A&B]_2 \x{5%}^`) == `{[}A\&B]\_2 \textbackslash{}x\{5\%\}\^{}`
expect math("-7.10E-8") == `-7.10 \times 10^{-8}`

expect rounded_math(Rounded { value: "7.1", uncertainty: "1.2", power: 9 })
  == `(7.1 \pm 1.2) \times 10^{9}`
