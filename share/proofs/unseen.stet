// The steps behind the claims in unseen.stet.
part of record

// What bears on a cause is saved on its lineage, or else withdraws a use that is.
proof fn bears_by_lineage(
  drawn: Tree,
  evidence: [Evidence],
  used: Uses,
  lineage: Set<Text>,
  cause_id: Str,
) {
  require every id: Text { lineage.has(id) == drawn.has_a_place_in(cause_id, id) }
  require every number: Int {
    every id: Text {
      (used.get(number) else []).has(id) == is_used_on(evidence, number, id)
    }
  }

  claim every entry in evidence {
    bears_on(drawn, evidence, entry, cause_id)
      == (lineage.has(entry.cause_id) or entry.withdraws_a_use_on(lineage, used))
  }
}
