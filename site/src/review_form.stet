// The form in which a reviewer grades a result.
import calls { Edit, Seen }
import drafts
import editing { Draft }
import widgets/dialog
import widgets/toasts
import ../../src/criteria { Criterion, Wording }
import ../../src/result_reports { Opinion }
import ../../src/reviews { Answer, Sheet }
import ../../src/standing { Grade }
import ./criteria_panel { guidance }
import ./marks { GradeLabel }
import ./watching

// `to_confirm` is one of this reviewer's grades that a change has suspended, if there are any.
pub view ReviewForm(sheet: Sheet, to_confirm: Opinion?) {
  var draft = Draft.of(sheet.review)
  live versions = watching.versions_of(sheet.subject.version.value)

  // A draft keeps an edited answer after its criterion is deleted, which the server would refuse.
  task drop_stale_answers {
    run while @draft.answers.any(it => criterion_of(sheet, it) is none)

    @draft.answers.retain(it => criterion_of(sheet, it) is not none)
  }

  <form
    class="card"
    aria-label="Your grades"
    edits={edit @draft}
    key={sheet.subject.result_id}
    on.submit={
      watching.note_press(edit @draft, @versions)

      // allow(unchecked-edit): the draft now has what was shown before any refresh.
      await Server.reviews.save(Seen.of(sheet.subject), form) catch e {
        if await @versions.note_failure(e) {
          watching.note_stop(edit @draft, sheet.review, @versions)
        }

        fail e
      }
      toasts.show("Your grades have been saved.", kind: :success)
    }
  >
    <h2>"Your grades"</h2>
    if to_confirm is some(given) {
      <p class="alert warning">
        if given.has_same_unit {
          "The numbers have been corrected since you graded them."
        } else {
          graded = "{given.measurement.written()} {given.unit}"
          "The unit has changed since you graded this as {graded.trim()}."
        }
        " Save your grades again to confirm them."
      </p>
    }
    for i, answer in @draft.answers {
      criterion = criterion_of(sheet, answer) else continue
      <AnswerFields
        wording={criterion.wording}
        answer={edit @draft.answers[i]}
        on.choose={watching.note_choice(edit @draft, sheet.review, @versions)}
      />
    }

    // The typing that a page keeps by itself would only bring back some of the choices.
    <drafts.Autosave name="review"/>
    <footer><button class="primary">"Save grades"</button></footer>
  </form>
}

fn criterion_of(sheet: Sheet, answer: Draft<Answer>) -> Criterion? {
  sheet.criteria.first_where(it => it.id == answer.criterion_id.value())
}

view AnswerFields(wording: Wording, edit answer: Draft<Answer>, on.choose) {
  live chosen = Grade.from_name(@answer.grade.text())

  <div class="answer" role="group" aria-label={wording.name}>
    <div class="row">
      <h3>{wording.name}</h3>
      if @chosen is not none {
        <button
          type="button"
          class="link end"
          aria-label="Clear {wording.name}"
          on.click={
            @answer.grade.set(none)
            @answer.reason.set("")
            on.choose()
          }
        >
          "Clear"
        </button>
      }
    </div>
    <div class="choices">
      for grade in Grade.all {
        <label class="choice {grade.name}">
          <input
            type="radio"
            class="sr-only"
            aria-label="{grade.title} for {wording.name}"
            value={grade.name}
            checked={edit @answer.grade}
            on.change={on.choose()}
          />
          <GradeLabel grade={grade}/>
          <small>{guidance(wording, grade)}</small>
        </label>
      }
    </div>
    if @chosen is some(grade) {
      <input
        aria-label="Reason for {wording.name}"
        value={edit @answer.reason}
        on.input={on.choose()}
        placeholder={if grade is :red { "Say why it's red" } else { "A reason, if you like" }}
      />
    }
  </div>
}

// The grades that someone gave before they changed the numbers, which they can now only withdraw.
pub view Withdrawals(sheet: Sheet) {
  live decision = calls.deciding_on(sheet.subject)

  for i, answer in sheet.review.answers {
    grade = answer.grade else continue
    name = sheet.criteria[i].wording.name
    <div class="row">
      <h3>{name}</h3>
      <GradeLabel grade={grade}/>
      <button
        class="link end"
        aria-label="Withdraw {name}"
        on.click={
          var review = copy sheet.review
          review.answers[i] = Answer { ..answer, grade: none, reason: "" }
          change = Edit.of(sheet.review, review)
          if await dialog.confirm(
            "Withdraw your {grade.name} on {name}?",
            detail: "You won't be able to grade this result again.",
            accept: "Withdraw",
            is_destructive: true,
          ) {
            _ = await Server.reviews.save(@decision.seen, change)
          }
        }
      >
        "Withdraw"
      </button>
    </div>
  }
}
