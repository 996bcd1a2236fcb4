// Links to papers. A reference only becomes a link if it's an arXiv id or a DOI.

pub fn link_to(reference: Str) -> Href? {
  // A pasted address has its escapes already, and the link would escape them again.
  typed = reference.trim()
  text = (typed.percent_decode() else typed).lower_ascii()
  doi = without_prefix(text, ["https://doi.org/", "doi:"])
  if doi.starts_with("10.") and doi.has('/') and not doi.has(' ') { return "https://doi.org/{doi}" }

  // An id from before 2007 begins with its archive, as hep-lat/0407028 does.
  match without_prefix(text, ["https://arxiv.org/abs/", "arxiv:"]).cut('/') {
    (id, none) if id.has('.') and is_arxiv_number(id) => "https://arxiv.org/abs/{id}"
    (archive, some(id)) if is_archive(archive) and is_arxiv_number(id) =>
      "https://arxiv.org/abs/{archive}/{id}"
    else => none
  }
}

fn without_prefix(text: Str, prefixes: [Str]) -> Text {
  for prefix in prefixes {
    if text.strip_prefix(prefix) is some(rest) { return rest.trim() }
  }

  text
}

fn is_archive(text: Str) -> Bool {
  not text.is_empty() and text.bytes.all(it => it is 'a'..='z' | '-')
}

fn is_arxiv_number(text: Str) -> Bool {
  text.size >= 7 and text[0].is_digit() and text.bytes.all(it => it is '0'..='9' | '.' | 'v')
}
