// What a tester can do about a mistake in one of their own reports.
import calls { Edit }
import editing { Draft }
import form_state
import icons { Icon }
import widgets/dialog
import ../../src/reports { Answer, ShownReport, WrittenReport }
import ./double_check
import ./layout { Field }
import ./words

pub view ReportActions(report: ShownReport) {
  live written = report.written
  live decision = calls.deciding_on(@written)
  live name = "the report of {words.hours(@written.answer.usage.hours)}"
  var is_correcting = false

  if report.may_correct {
    <button
      class="ghost icon"
      aria-label="Correct {@name}"
      data-tip="Correct"
      on.click={@is_correcting = true}
    >
      <Icon name={icons.pencil}/>
    </button>
  }
  if report.may_withdraw {
    <button
      class="ghost icon"
      aria-label="Withdraw {@name}"
      data-tip="Withdraw"
      on.click={
        if await dialog.confirm("Withdraw {@name}?", accept: "Withdraw", is_destructive: true) {
          await Server.reports.withdraw(@decision.seen)
        }
      }
    >
      <Icon name={icons.trash_2}/>
    </button>
  }
  if @is_correcting {
    <CorrectionDialog
      report={@written}
      is_reply={report.is_reply}
      on.close={@is_correcting = false}
    />
  }
}

view CorrectionDialog(report: WrittenReport, is_reply: Bool, on.close) {
  var draft = Draft.of(report.answer)
  live becomes_recurrence =
    is_reply and report.answer.usage.failures == 0 and (@draft.usage.failures.value() else 0) > 0

  // Returns whether the correction was saved.
  fn send(change: Edit<Answer>) -> Bool {
    usage = form_state.typed(change).usage
    if usage != report.answer.usage and not await double_check.is_sure_of_numbers(usage) {
      return false
    }

    await Server.reports.correct(report.glitch_id, report.id, change)
    true
  }

  <dialog.Dialog aria-label="Correct your report" on.close={on.close()}>
    <form edits={edit @draft} key={report.id} on.submit={if await send(form) { await on.close() }}>
      <h2>"Correct your report"</h2>
      <Field label="Failures" value={edit @draft.usage.failures} inputmode="numeric"/>
      <Field label="Hours" value={edit @draft.usage.hours} inputmode="numeric"/>
      <div><label>"Note" <textarea rows="2" value={edit @draft.note}></textarea></label></div>
      if @becomes_recurrence {
        <p class="alert warning">"One recurrence reopens the fix, and it can't be taken back."</p>
      }
      <footer>
        <button type="button" on.click={on.close()}>"Cancel"</button>
        <button class="primary">"Save"</button>
      </footer>
    </form>
  </dialog.Dialog>
}
