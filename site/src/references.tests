fn address(reference: Str) -> Text? { link_to(reference).map(link => "{link}") }

expect address("arXiv: 2411.04268v2") == "https://arxiv.org/abs/2411.04268v2"
expect address("hep-lat/0407028") == "https://arxiv.org/abs/hep-lat/0407028"
expect address("doi:10.1000/Xyz.12") == "https://doi.org/10.1000%2Fxyz.12"
expect address("https://doi.org/10.1007/JHEP01%282020%29001") == address("10.1007/JHEP01(2020)001")
expect address("https://doi.org/10.1000%2Fxyz.12") == "https://doi.org/10.1000%2Fxyz.12"
expect address(each("", "Phys. Rev. D 98, 074512", "javascript:alert(1)", "../1234567")) is none

test "no reference leads anywhere else" (reference: Text) {
  link = address(reference) else return
  expect link.starts_with("https://arxiv.org/abs/") or link.starts_with("https://doi.org/10.")
}
