// The sources that a result's parts come from, in words.
import ../../share/measurement { Measurement }
import ../../src/sources { Source }

// A suspended grade may have been given for a source that has since gone.
fn source_name(sources: [Source], id: Str) -> Text {
  sources.first_where(it => it.id == id)?.name else "a deleted source"
}

pub fn origin(sources: [Source], source_id: Text?) -> Text {
  if source_id is some(id) { "from {source_name(sources, id)}" } else { "unshared" }
}

pub fn source_names(sources: [Source], measured: Measurement) -> List<Text> {
  measured.parts.filter_map(it => it.source_id).map(id => source_name(sources, id))
}

pub fn written_parts(sources: [Source], measured: Measurement) -> Text {
  measured.written_parts(id => source_name(sources, id))
}
