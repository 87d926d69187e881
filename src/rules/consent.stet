// How one answer may follow another. `check_history` sees to it that an answer changes only as an
// entry says, and goes only in a merge.
part of state

fn check_consent(before: State, after: State, edit tx: saved_state.Tx) {
  had_agreed = after.replies.all_changes(before.replies, (_, old_row, new_row) => {
    answer_in(new_row) is not :withdrawn or answer_in(old_row) is :agreed | :withdrawn
  })

  withdrawals_held = tx.keeps_rule("only an owner who has agreed can withdraw", had_agreed)
  proved require withdrawals_held

  // Otherwise a screen that showed the earlier answer could overwrite this one.
  are_newer = after.replies.all_changes(before.replies, (_, old_row, new_row) => {
    (some(was), some(now)) = (old_row, new_row) else return true
    opened(now).revision > opened(was).revision
  })

  revisions_held = tx.keeps_rule("an answer's revision only goes up", are_newer)
  proved require revisions_held
}

fn answer_in(row: Private<Reply>?) -> Answer {
  if row is some(stored) { opened(stored).answer } else { :undecided }
}
