// What an owner has said about joining the study.

pub table Answer | label: Str {
  undecided      | "Undecided"
  agreed         | "Agreed"
  declined       | "Declined"
  withdrawn      | "Withdrawn"
}

// Returns why `next` can't be recorded after `current`, or none if it can.
pub table refusal(current: Answer, next: Answer) -> Str? {
  :agreed                 | :declined  => "This owner had agreed, so record that they've withdrawn."
  :withdrawn              | :declined  => "This owner has already withdrawn."
  :undecided or :declined | :withdrawn => "Only an owner who has agreed can withdraw."
  _                       | _          => none
}

// Nobody is kept in the study, or out of it, by what they said before.
claim refusal(:agreed, :withdrawn) is none
claim every current: Answer { refusal(current, :agreed) is none }
