// Finds the evidence that a ruling hasn't seen: whatever bears on its cause, and is numbered beyond
// its `seen_through`. If there's any, the ruling is marked for another look.
//
// There are two ways to ask, and each claims to agree with `is_any_unseen`.
// - `Ruling.has_unseen` says whether there's any, by plainly reading the record.
// - `EvidenceIndex.count_unseen` says how much. A board asks that of every cause, so it reads only
//   the branches that matter.
//
// The store's rules check the board's marks with the first, so don't write it with the second.
part of record

pub fn Ruling.has_unseen(self, drawn: Tree, evidence: [Evidence]) -> Bool {
  claim result == is_any_unseen(drawn, evidence, @cause_id, @seen_through)

  (lineage, used) = (drawn.lineage(@cause_id), uses(evidence))
  proof bears_by_lineage(drawn, evidence, used, lineage, @cause_id)
  evidence.any(entry => {
    entry.number > @seen_through
      and (lineage.has(entry.cause_id) or entry.withdraws_a_use_on(lineage, used))
  })
}

// An investigation's evidence, by the branch that each entry is saved on. The withdrawal of a
// finding that was used is on other branches too, so those are also listed apart.
pub type EvidenceIndex {
  pub readonly all: [Evidence],
  by_cause: Map<Text, List<Evidence>>,
  used: Uses,
  withdrawals_of_used: List<Evidence>,
}
  claim every cause_id: Text {
    identical(@by_cause.get(cause_id) else [], @all.filter(entry => entry.cause_id == cause_id))
  }
  claim every number: Int {
    every cause_id: Text {
      (@used.get(number) else []).has(cause_id) == is_used_on(@all, number, cause_id)
    }
  }
  claim identical(@withdrawals_of_used, @all.filter(entry => withdraws_one_of(entry, @used)))

pub fn EvidenceIndex.new(all: [Evidence]) -> EvidenceIndex {
  claim identical(result.all, all)

  used = uses(all)
  withdrawals_of_used = all.filter(entry => withdraws_one_of(entry, used))
  EvidenceIndex { all, by_cause: all.group_by(entry => entry.cause_id), used, withdrawals_of_used }
}

fn withdraws_one_of(entry: Evidence, used: Uses) -> Bool {
  entry.withdraws() is some(number) and used.has(number)
}

pub fn EvidenceIndex.saved_on(self, cause_id: Str) -> [Evidence] {
  claim identical(result, @all.filter(entry => entry.cause_id == cause_id))

  @by_cause.get(cause_id) else []
}

// `seen_through` is none if the cause has no ruling. All of its own evidence is then unseen, and
// what's above it isn't counted.
pub fn EvidenceIndex.count_unseen(self, drawn: Tree, cause_id: Str, seen_through: Int?) -> Int {
  claim if seen_through is some(seen) { (result > 0) == is_any_unseen(drawn, @all, cause_id, seen) }

  seen = seen_through else return @count_beyond(0, Set.of([Text(cause_id)]))
  lineage = drawn.lineage(cause_id)
  proof bears_by_lineage(drawn, @all, @used, lineage, cause_id)
  @count_beyond(seen, lineage)
}

// How many entries beyond `number` are on any of these branches. None is counted twice.
fn EvidenceIndex.count_beyond(self, number: Int, cause_ids: Set<Text>) -> Int {
  claim (result > 0) == (any entry in @all {
    entry.number > number
      and (cause_ids.has(entry.cause_id) or entry.withdraws_a_use_on(cause_ids, @used))
  })

  saved_elsewhere = @withdrawals_of_used.count(entry => {
    entry.number > number
      and not cause_ids.has(entry.cause_id)
      and entry.withdraws_a_use_on(cause_ids, @used)
  })

  @count_saved_beyond(number, cause_ids.keys()) + saved_elsewhere
}

fn EvidenceIndex.count_saved_beyond(self, number: Int, cause_ids: [Text]) -> Int {
  claim result >= 0
    and (result > 0) == (any id in cause_ids {
      @by_cause.get(id) is some(saved) and (any entry in saved { entry.number > number })
    })

  cause_ids.sum(id => @by_cause.get(id)?.count(entry => entry.number > number) else 0)
}
