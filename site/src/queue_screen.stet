// What a reviewer has left to grade.
import ../../src/queue { Task }
import ./layout { Shell }
import ./marks { GradeIcon, StatusBadge }

view QueueScreen() at "/to-grade" in Shell {
  live tasks = await Server.queue.mine()

  <title>"To grade"</title>
  <main class="flow narrow">
    <hgroup>
      <h1>"To grade"</h1>
      <p>
        "The results that you haven't finished grading, apart from those that you coauthored, entered or changed the numbers of."
      </p>
    </hgroup>
    <section class="waiting">
      <hgroup>
        <h2>"Waiting for grades"</h2>
        <p>"These can't enter an average until every criterion is graded."</p>
      </hgroup>
      <TaskList tasks={@tasks.waiting} empty="Nothing is waiting for you."/>
    </section>
    <section class="others">
      <hgroup>
        <h2>"Open to another opinion"</h2>
        <p>"These have a verdict already, and you can still add your grades."</p>
      </hgroup>
      <TaskList tasks={@tasks.others} empty="There are no others for you to grade."/>
    </section>
  </main>
}

view TaskList(tasks: [Task], empty: Str) {
  if tasks.is_empty() {
    <p class="empty">{empty}</p>
  } else {
    <ul class="list">
      for item in tasks { <TaskRow item={item}/> }
    </ul>
  }
}

view TaskRow(item: Task) {
  <li>
    <div>
      <a href="/results/{item.result_id}">{item.rated.details.label}</a>
      <small>"{item.quantity} · you've graded {item.done} of {item.criteria}"</small>
    </div>
    if item.has_new_numbers { <span class="badge warning">"Numbers corrected"</span> }
    if item.has_new_unit { <span class="badge warning">"Unit changed"</span> }
    if item.rated.status is not :ungraded { <StatusBadge status={item.rated.status}/> }
    <span class="grade wide-only">
      for i, grade in item.rated.grades key i { <GradeIcon grade={grade}/> }
    </span>
  </li>
}
