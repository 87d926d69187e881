// What it means for a report to be true of the saved boats and answers.
part of reports

pub spec fn Report.has_true_verdict(self, db: State) -> Bool {
  taking_part = on_record.participants(db, @id)
  @passes == on_record.passes(db, @id)
    and @owner_count == taking_part.size
    and @is_dominated == on_record.is_dominated(db, @id, taking_part)
}
