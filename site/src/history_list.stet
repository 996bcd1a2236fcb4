// The changes to one quantity or to all of them, a page at a time.
import avatar { Avatar }
import widgets/relative_time { RelativeTime }
import ../../src/history { Line }

pub view HistoryList(quantity_id: Text?) {
  var cursors = List<Text>()
  live page = Server.history.list(quantity_id, @cursors.last() else "")

  if @page is some(page) {
    <ul class="list history">
      for line in page.lines {
        <HistoryLine line={line} names_quantity={quantity_id is none}/>
      }
    </ul>
  } else {
    <div class="skeleton" aria-hidden="true"></div>
  }
  if not @cursors.is_empty() or @page?.next is not none {
    <div class="row paging">
      <button disabled={@cursors.is_empty()} on.click={_ = @cursors.pop()}>"Newer"</button>
      <button
        disabled={@page?.next is none}
        on.click={if @page?.next is some(next) { @cursors.push(next) }}
      >
        "Older"
      </button>
    </div>
  }
}

view HistoryLine(line: Line, names_quantity: Bool) {
  <li>
    <Avatar name={line.member} class="wide-only"/>
    <div>
      <span class="what">
        <b>{line.member}</b>
        if line.renamed_to is some(name) { " (now {name})" }
        " {line.what}"
      </span>
      <small>
        if names_quantity { "{line.quantity} · " }
        <RelativeTime at={line.at} is_past={true}/>
      </small>
    </div>
    if line.has_moved {
      <span class="badge primary">
        if line.average is some(average) { "Average became {average}" } else { "No average left" }
      </span>
    }
  </li>
}
