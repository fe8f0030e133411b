// What's been said about the causes. The record only grows: a mistake is put right by a later
// entry.
part unseen
part proofs/unseen

import ./logic { Standing }
import ./texts { Link, Notes, Reason, Sentence }
import ./tree { Tree }

// A request reads an investigation's whole record, so that has to fit in a request's memory.
// Uses count toward the evidence. So do withdrawals, but they're never refused, since there's at
// most one for each finding. slow/fullest_investigation.py tries the most that these allow.
pub const max_evidence = 2_000
pub const max_rulings = 2_000

// Whether a finding makes its cause more likely or less.
pub type Stance = in_favor | against

pub data Finding { stance: Stance, summary: Sentence, details: Notes = "", link: Link = "" }

// A `reuse` is a use of a finding on another cause. It has no words of its own, so it can't come to
// differ from the finding, and it's withdrawn when that is.
pub type Content =
  | finding(Finding)
  | withdrawal(number: Int, reason: Reason)
  | reuse(number: Int, stance: Stance)

// An investigation's evidence is numbered from 1, in the order that it arrived. `made_under` is its
// branch's title at the time, which the oldest entries and rulings were saved without.
pub data Evidence {
  number: Int,
  cause_id: Text,
  author_id: Text,
  at: Moment,
  content: Content,
  made_under: Text? = none,
}

pub fn Evidence.stance(self) -> Stance? {
  match @content {
    :finding(finding) => finding.stance
    :reuse(_, stance) => stance
    :withdrawal(_, _) => none
  }
}

pub fn Evidence.withdraws(self) -> Int? {
  if @content is :withdrawal(number, _) { number } else { none }
}

pub fn Evidence.reuses(self) -> Int? {
  if @content is :reuse(number, _) { number } else { none }
}

// A use goes by its finding's number. Its own only says when it arrived.
pub fn Evidence.goes_by(self) -> Int { @reuses() else @number }

// The cause ids of the branches that each finding has been used on, by its number.
pub type Uses = Map<Int, List<Text>>

pub fn uses(evidence: [Evidence]) -> Uses {
  claim every number: Int {
    every id: Text {
      (result.get(number) else []).has(id) == is_used_on(evidence, number, id)
    }
  }

  var found = Map<Int, List<Text>>()
  for entry in evidence {
    number = entry.reuses() else continue
    found.get_or_insert(number, []).push(entry.cause_id)
  }

  found
}

// A withdrawal is saved once, on the branch that its finding was attached to, but it's also on each
// branch that the finding was used on. This is whether any of those is among `cause_ids`.
pub fn Evidence.withdraws_a_use_on(self, cause_ids: Set<Text>, used: Uses) -> Bool {
  @withdraws() is some(number) and (used.get(number) else []).any(id => cause_ids.has(id))
}

// The numbers of the findings that have been withdrawn.
pub fn withdrawn(evidence: [Evidence]) -> Set<Int> {
  claim every number: Int { result.has(number) == is_withdrawn(evidence, number) }

  Set.of(evidence.filter_map(entry => entry.withdraws()))
}

// `seen_through` is the number of the newest evidence that the lead had in front of her, or 0. It
// comes from her screen and not from the time, so it leaves out what arrived while she was writing.
// `notes` are its cause's when it was saved, which the oldest rulings were saved without. They're
// Frozen so that a request, which reads every ruling, doesn't copy them.
pub data Ruling {
  number: Int,
  cause_id: Text,
  lead_id: Text,
  at: Moment,
  verdict: Standing,
  reason: Reason,
  seen_through: Int,
  made_under: Text? = none,
  notes: Frozen<Text>? = none,
}

// The latest ruling on each cause, by the cause's id. `rulings` has the oldest first.
pub fn in_force(rulings: [Ruling]) -> Map<Text, Ruling> {
  claim every cause_id: Text { result.get(cause_id) == latest_on(rulings, cause_id) }

  var latest = Map<Text, Ruling>()
  for ruling in rulings { latest[ruling.cause_id] = ruling }
  latest
}

// Whether redrawing has to leave its cause a cause, with the same evidence bearing on it. Otherwise
// the ruling, or the mark on it, would silently be set aside or come to mean something else.
pub fn Ruling.pins_its_cause(self, drawn: Tree, evidence: [Evidence]) -> Bool {
  @verdict != :open or @has_unseen(drawn, evidence)
}

// The cause ids of the branches that have evidence of their own.
pub fn holders(evidence: [Evidence]) -> Set<Text> {
  claim every entry in evidence { result.has(entry.cause_id) }
  claim every id in result {
    any entry in evidence { entry.cause_id == id }
  }

  Set.of(evidence.map(entry => entry.cause_id))
}

// Whether the evidence of the same `holders` bears on a cause in both trees.
pub fn bears_alike(was: Tree, now: Tree, holders: Set<Text>, cause_id: Str) -> Bool {
  claim result == (every id in holders {
    was.has_a_place_in(cause_id, id) == now.has_a_place_in(cause_id, id)
  })

  (before, after) = (was.lineage(cause_id), now.lineage(cause_id))
  before.all(id => after.has(id) or not holders.has(id))
    and after.all(id => before.has(id) or not holders.has(id))
}

// ## What the claims mean

pub spec fn latest_on(rulings: [Ruling], cause_id: Str) -> Ruling? {
  rulings.last_where(ruling => ruling.cause_id == cause_id)
}

// The evidence that bears on a cause is its own, and what's left on any explanation above any of
// its places. A withdrawal bears on whatever any use of its finding does.
pub spec fn bears_on(drawn: Tree, evidence: [Evidence], entry: Evidence, cause_id: Str) -> Bool {
  drawn.has_a_place_in(cause_id, entry.cause_id)
    or (entry.content is :withdrawal(withdrawn, _)
      and (any other in evidence {
        other.content is :reuse(used, _)
          and used == withdrawn
          and drawn.has_a_place_in(cause_id, other.cause_id)
      }))
}

// Each use is an entry too, so the same withdrawals then bear on the cause.
pub spec fn has_the_same_bearing(
  was: Tree,
  now: Tree,
  evidence: [Evidence],
  cause_id: Str,
) -> Bool {
  opaque
  every entry in evidence {
    was.has_a_place_in(cause_id, entry.cause_id) == now.has_a_place_in(cause_id, entry.cause_id)
  }
}

pub spec fn is_any_unseen(
  drawn: Tree,
  evidence: [Evidence],
  cause_id: Str,
  seen_through: Int,
) -> Bool {
  any entry in evidence {
    bears_on(drawn, evidence, entry, cause_id) and entry.number > seen_through
  }
}

// Whether any evidence bears on a cause that the lead hadn't seen when she last ruled on it.
pub spec fn is_marked(drawn: Tree, evidence: [Evidence], rulings: [Ruling], cause_id: Str) -> Bool {
  latest_on(rulings, cause_id) is some(ruling)
    and is_any_unseen(drawn, evidence, cause_id, ruling.seen_through)
}

pub spec fn is_withdrawn(evidence: [Evidence], number: Int) -> Bool {
  any entry in evidence {
    entry.content is :withdrawal(withdrawn, _) and withdrawn == number
  }
}

pub spec fn is_used_on(evidence: [Evidence], number: Int, cause_id: Str) -> Bool {
  any entry in evidence {
    entry.content is :reuse(used, _) and used == number and entry.cause_id == cause_id
  }
}

// How many findings that were attached to a cause, or used on it, take this side there and haven't
// been withdrawn.
pub spec fn findings(evidence: [Evidence], cause_id: Str, side: Stance) -> Int {
  evidence.filter(entry => entry.cause_id == cause_id).count(entry => match entry.content {
    :finding(finding) => finding.stance == side and not is_withdrawn(evidence, entry.number)
    :reuse(number, stance) => stance == side and not is_withdrawn(evidence, number)
    :withdrawal(_, _) => false
  })
}
