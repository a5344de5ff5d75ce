// Why two stores with the same evidence rank their documents alike.
part of ranking

pub spec fn have_same_evidence(
  a: Catalog,
  a_matches: Matches,
  b: Catalog,
  b_matches: Matches,
) -> Bool {
  every id: DocumentId {
    a.homes.has(id) == b.homes.has(id)
      and if a.homes.has(id) {
        evidence_for(a.homes[id], a_matches) == evidence_for(b.homes[id], b_matches)
      }
  }
}

pub spec fn scores_of(hits: [Hit]) -> [(DocumentId, Score)] { hits.map(hit => (hit.id, hit.score)) }

// A ranking doesn't depend on where the documents are kept, or on the order in which they came.
pub proof fn layout_is_ignored(
  a_hits: [Hit],
  a: Catalog,
  a_matches: Matches,
  b_hits: [Hit],
  b: Catalog,
  b_matches: Matches,
  need: Need,
) {
  require have_same_evidence(a, a_matches, b, b_matches)
  require is_ranking(a_hits, a, a_matches, need), is_ranking(b_hits, b, b_matches, need)

  claim identical(scores_of(a_hits), scores_of(b_hits))

  evidence_is_reordered(a, a_matches, b, b_matches)
  prove every first: Statistics, second: Statistics, language: Language {
    if first.are_of(all_evidence(a, a_matches), language)
        and second.are_of(all_evidence(b, b_matches), language) {
      identical(first, second)
    }
  } by {
    statistics_ignore_order(
      first,
      all_evidence(a, a_matches),
      second,
      all_evidence(b, b_matches),
      language,
    )
  }

  prove every first in a_hits {
    every second in b_hits {
      if first.id == second.id { identical(first.score, second.score) }
    }
  }

  same_members_sorted(
    scores_of(a_hits),
    scores_of(b_hits),
    (first, second) => outranks(first, second),
  )
}

proof fn evidence_is_reordered(a: Catalog, a_matches: Matches, b: Catalog, b_matches: Matches) {
  require have_same_evidence(a, a_matches, b, b_matches)

  claim is_permutation(all_evidence(a, a_matches), all_evidence(b, b_matches))

  a_ids = a.homes.entry_list().map(entry => entry.key)
  b_ids = b.homes.entry_list().map(entry => entry.key)

  // Both lists have each id once.
  prove every id: DocumentId { a_ids.count_of(id) == Int(a.homes.has(id)) }
  prove every id: DocumentId { b_ids.count_of(id) == Int(b.homes.has(id)) }
  prove is_permutation(a_ids, b_ids)
  prove all_evidence(a, a_matches) == a_ids.map(id => evidence_for(a.homes[id], a_matches))
  prove all_evidence(b, b_matches) == b_ids.map(id => evidence_for(a.homes[id], a_matches))
}

proof fn statistics_ignore_order(
  first: Statistics,
  a: [Evidence],
  second: Statistics,
  b: [Evidence],
  language: Language,
) {
  require is_permutation(a, b), first.are_of(a, language), second.are_of(b, language)

  claim identical(first, second)

  prove every at: Size {
    (at < first.documents_with_clause.size) == (at < second.documents_with_clause.size)
  }
}
