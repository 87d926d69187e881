// Showing an owner's answer, and recording a new one.
import calls
import widgets/dialog
import widgets/toasts
import ../../share/consent { Answer }
import ../../src/answers { Standing }
import ../../src/history { News }

pub view AnswerBadge(answer: Answer) {
  <span
    class="badge"
    class.success={answer is :agreed}
    class.warning={answer is :undecided}
    class.danger={answer is :withdrawn}
  >
    {answer.label}
  </span>
}

pub view RecordButton(name: Str, ...button) {
  <button aria-label="Record an answer for {name}" ...>"Record an answer"</button>
}

// Draw this outside any list, since a colleague's work can remove a row at any moment.
pub view AnswerDialog(standing: Standing, on.close) {
  live decision = calls.deciding_on(standing)

  <dialog.Dialog aria-label="What did {standing.name} say?" on.close={on.close()}>
    <form
      on.submit={
        announce(await Server.answers.record(@decision.seen, form))
        on.close()
      }
    >
      <AnswerFields standing={standing}/>
      <footer>
        <button type="button" on.click={on.close()}>"Cancel"</button>
        <button class="primary">"Record"</button>
      </footer>
    </form>
  </dialog.Dialog>
}

fn announce(news: News) {
  var text = "Recorded."
  for area in news.gained { text += " {area} now passes." }
  for area in news.lost { text += " {area} no longer passes." }
  toasts.show(text, kind: if news.lost.is_empty() { :success } else { :warning }, duration: 8s)
}

view AnswerFields(standing: Standing) {
  live allowed = Answer.all.filter(next => consent.refusal(standing.answer, next) is none)

  <hgroup>
    <h2>"What did {standing.name} say?"</h2>
    <p>"They're down as {standing.answer.name}. An answer covers every boat that they own."</p>
  </hgroup>
  <fieldset name="answer" aria-label="Their answer">
    // The key clears the choice if a colleague records an answer meanwhile. Otherwise "No change"
    // would come to mean changing it back.
    for next in @allowed.sorted_by(it => it == standing.answer)
        key "{standing.revision} {next.name}" {
      <label>
        <input type="radio" name="answer" value={next.name} required/>
        if next == standing.answer { "No change, only a note" } else { {wording(next)} }
      </label>
    }
  </fieldset>
  <div>
    <label>"Note (optional)" <textarea name="note"></textarea></label>
    <small>"Only you and the study lead can read it."</small>
  </div>
}

table wording(answer: Answer) -> Str {
  :undecided => "They're undecided again"
  :agreed    => "They agree to take part"
  :declined  => "They decline"
  :withdrawn => "They withdraw"
}
