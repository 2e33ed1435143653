// Asks about each visit whose counts ran backward.
import icons { Icon }
import ../rules/entries { Reason, Visit }
import ../rules/questions { Question }
import ../rules/sheet { Sheet }
import ../store
import ../words/dates
import ../words/events
import ./visit_dialog { VisitDialog }

pub view QuestionList(sheet: Sheet) {
  var correcting: Visit? = none

  for question in questions.raised_by(sheet.season) {
    <QuestionCard
      sheet={sheet}
      question={question}
      on.correct={@correcting = sheet.season.visit_on(question.date)}
    />
  }
  if @correcting is some(visit) {
    <VisitDialog key={visit.date} sheet={sheet} edited={visit} on.close={@correcting = none}/>
  }
}

view QuestionCard(sheet: Sheet, question: Question, on.correct) {
  fn answer(reason: Reason?) {
    done = if reason is none { "Question reopened" } else { "Answer saved" }
    asked = copy question
    store.change_season(
      sheet,
      :visit(asked.date),
      done,
      it => questions.answer(edit it, asked, reason),
    )
  }

  <article class="question" class.open={question.reason is none} tabindex="-1">
    if question.reason is some(reason) {
      <div class="row">
        <Icon name={icons.check}/>
        <span class="answer">
          "Counts fell on {dates.day(question.date)}: {reason.label.lower_ascii()}."
        </span>
        <button class="ghost small end" on.click={answer(none)}>"Reopen"</button>
      </div>
    } else {
      <h2>"Why did counts run backward on {dates.day(question.date)}?"</h2>
      <p>{events.drops(sheet.season, question)}</p>
      <div class="row">
        for reason in Reason.all
            if questions.can_explain(sheet.season, reason, question.date, question.drops) {
          <button class="small" on.click={answer(reason)}>{reason.label}</button>
        }
        <button class="small" on.click={on.correct()}>
          <Icon name={icons.pencil}/>"Correct the count"
        </button>
      </div>
    }
  </article>
}
