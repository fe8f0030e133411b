// What's been said about the causes. The record only grows: a mistake is put right by a later
// entry.
import ./texts { Link, Notes, Reason, Sentence }

// Whether a finding makes its cause more likely or less.
pub type Stance = in_favor | against

pub data Finding { stance: Stance, summary: Sentence, details: Notes = "", link: Link = "" }

pub type Content = finding(Finding) | withdrawal(number: Int, reason: Reason)

// An investigation's evidence is numbered from 1, in the order that it arrived.
pub data Evidence { number: Int, cause_id: Text, author_id: Text, at: Moment, content: Content }

pub fn Evidence.withdraws(self) -> Int? {
  if @content is :withdrawal(number, _) { number } else { none }
}

// The numbers of the findings that have been withdrawn.
pub fn withdrawn(evidence: [Evidence]) -> Set<Int> {
  Set.of(evidence.filter_map(entry => entry.withdraws()))
}
