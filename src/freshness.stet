// The promise that a finished index answers exactly as a fresh one would.
part of search

// A store's catalog and files.
pub spec data Snapshot { catalog: Catalog, contents: Contents }

// Every segment is current, as when the report says that nothing is left, or in a fresh store.
pub spec fn Snapshot.is_finished_with(self, latest: Rules) -> Bool {
  @contents.fits(@catalog)
    and @contents.has_rules(@catalog.version, latest)
    and every _, entry in @catalog.segments { entry.version == @catalog.version }
}

pub spec fn have_same_documents(a: Snapshot, b: Snapshot) -> Bool {
  every id: DocumentId {
    a.contents.document(a.catalog, id) == b.contents.document(b.catalog, id)
  }
}

// They have the same documents, scores, order and passages. Only the rule version's number may
// differ.
pub spec fn are_alike(a: Answer, b: Answer) -> Bool {
  a.total == b.total
    and a.passages == b.passages
    and a.best.size == b.best.size
    and every at, (hit, document) in a.best {
      (other, other_document) = b.best[at]
      hit.id == other.id and identical(hit.score, other.score) and document == other_document
    }
}

// `search.run` claims `is_answer`, and every change claims to keep `fits`.
pub proof fn finished_answers_as_fresh(
  kept: Snapshot,
  answer: Answer,
  fresh: Snapshot,
  fresh_answer: Answer,
  latest: Rules,
  query: Query,
) {
  require kept.is_finished_with(latest), fresh.is_finished_with(latest)
  require have_same_documents(kept, fresh)
  require is_answer(answer, kept.contents, kept.catalog, query)
  require is_answer(fresh_answer, fresh.contents, fresh.catalog, query)

  claim are_alike(answer, fresh_answer)

  prove every matches: Matches, hits: List<Hit>, fresh_matches: Matches, fresh_hits: List<Hit> {
    if are_matches(matches, kept.contents, kept.catalog, query.clauses, query.language)
        and are_matches(fresh_matches, fresh.contents, fresh.catalog, query.clauses, query.language)
        and ranking.is_ranking(hits, kept.catalog, matches, query.need)
        and ranking.is_ranking(fresh_hits, fresh.catalog, fresh_matches, query.need) {
      identical(ranking.scores_of(hits), ranking.scores_of(fresh_hits))
    }
  } by {
    matches_agree(kept, matches, fresh, fresh_matches, latest, query)
    ranking.layout_is_ignored(
      hits, kept.catalog, matches, fresh_hits, fresh.catalog, fresh_matches, query.need,
    )
  }
}

proof fn matches_agree(
  a: Snapshot,
  a_matches: Matches,
  b: Snapshot,
  b_matches: Matches,
  latest: Rules,
  query: Query,
) {
  require a.is_finished_with(latest), b.is_finished_with(latest), have_same_documents(a, b)
  require are_matches(a_matches, a.contents, a.catalog, query.clauses, query.language)
  require are_matches(b_matches, b.contents, b.catalog, query.clauses, query.language)

  claim ranking.have_same_evidence(a.catalog, a_matches, b.catalog, b_matches)

  prove every id, home in a.catalog.homes {
    a.contents.document(a.catalog, id) is some(document)
      and home.length == model.frequency(document, latest, :all_terms)
  } by {
    length_is_counted(a, latest, id)
  }

  // The other store's lengths come from the same count.
  prove every id, home in b.catalog.homes {
    b.contents.document(b.catalog, id) is some(document)
      and home.length == model.frequency(document, latest, :all_terms)
  } by {
    length_is_counted(b, latest, id)
  }
}

proof fn length_is_counted(kept: Snapshot, latest: Rules, id: DocumentId) {
  require kept.is_finished_with(latest), kept.catalog.homes.has(id)

  spec home = kept.catalog.homes[id]
  claim kept.contents.document(kept.catalog, id) is some(document)
    and home.length == model.frequency(document, latest, :all_terms)

  prove kept.contents.segments[home.segment].is_index_by(latest)
}
