// The reports on a glitch, one by one, for whoever may see them.
part of reports

// `email` is the tester's, and is only for engineers. A report during a fix `is_reply` unless it's
// on an old build.
pub data ShownReport {
  written: WrittenReport,
  tester: Text,
  email: Text?,
  fix_number: Int,
  is_reply: Bool,
  at: Moment,
  is_corrected: Bool,
  may_correct: Bool,
  may_withdraw: Bool,
}

// Gives the reports that the user may see, newest first.
export query list(user: User, request: Request, glitch_id: Text) -> List<ShownReport> {
  claim before shown_reports(_, _, reader, id) { identical(reader, user) and id == glitch_id }

  accounts = database.members()
  database.read(request, db => shown_reports(db, accounts, user, glitch_id))
}

fn shown_reports(db: State, accounts: Members, user: User, glitch_id: Str) -> List<ShownReport> {
  // A tester is sent only reports that are saved under their own id, and nobody's address.
  claim if user.role < Role.engineer.rank() {
    every shown in result {
      db.reports.row((glitch_id, user.id, shown.written.id))?.usage == shown.written.answer.usage
        and shown.email is none
    }
  }

  fix_count = db.fix_count(glitch_id)
  shown = access.reports(db, user, glitch_id).map(((key, report)) => {
    (_, tester_id, _) = key
    may_correct = access.may_change_report(user, tester_id) and report.fix_number == fix_count
    ShownReport {
      written: written(user, key, report),
      tester: account.name_of(db, tester_id),
      email: access.email(user, accounts.get(tester_id)),
      fix_number: report.fix_number,
      is_reply: report.is_reply(),
      at: report.at,
      is_corrected: report.is_corrected,
      may_correct,
      may_withdraw: may_correct and not report.is_recurrence(),
    }
  })

  // Ids sort in the order that they were made.
  shown.sorted_by(report => copy report.written.id).reversed()
}
