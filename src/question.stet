// What a tester is asked, and whether that still stands when their answer arrives.
part of reports

// The latest fix when a tester began to write, and how often they had changed build on it.
pub data Basis { fix_number: Int, build_changes: Int }

pub fn current_basis(db: State, glitch_id: Str, tester_id: Str) -> Basis {
  Basis {
    fix_number: db.fix_count(glitch_id),
    build_changes: db.last_change(glitch_id, tester_id)?.number else 0,
  }
}

pub fn check_current(db: State, glitch_id: Str, tester_id: Str, basis: Basis, activity: Activity) {
  current = current_basis(db, glitch_id, tester_id)
  if basis.fix_number != current.fix_number { fail refusals.new_fix(activity) }

  if basis.build_changes != current.build_changes { fail refusals.new_build(activity) }
}

// What a tester is being asked. `since` is when the hours that they can report begin, and
// `running_since` is when they installed the latest fix, if they're running it. They can correct
// that within `install_bounds`. `has_recurred` says whether a reply since then is a recurrence.
pub data Question {
  basis: Basis,
  running_since: Moment?,
  install_bounds: InstallBounds?,
  has_recurred: Bool,
  is_affected: Bool,
  since: Moment?,
  set_aside_because: Text?,
}

export query question(user: User, db: State, glitch_id: Text) -> Question {
  _ = access.glitch(db, glitch_id)
  running_since = db.last_change(glitch_id, user.id)?.running_since()
  Question {
    basis: current_basis(db, glitch_id, user.id),
    running_since,
    install_bounds: db.install_bounds(glitch_id, user.id),
    has_recurred: running_since is some(installed_at)
      and db.reports_by(glitch_id, user.id)
        .any(it => it.is_recurrence() and it.is_reply_since(installed_at)),
    is_affected: db.is_affected(glitch_id, user.id),
    since: db.unreported_since(glitch_id, user.id),
    set_aside_because: db.set_aside.get((glitch_id, user.id))?.reason,
  }
}
