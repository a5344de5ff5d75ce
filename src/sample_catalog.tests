// Catalogs for tests, with no store behind them.
import ./catalog { Catalog }
import ./document { Document }
import ./review
import ./rules { Rules }
import ./samples { SampleRule, english, rules_of }
import ./segment { Segment, SegmentNumber }

// It starts with no rules, and keeps the segments that a store would have saved.
pub type SampleCatalog {
  pub catalog: Catalog,
  latest: Rules,
  segments: Map<SegmentNumber, Segment>,
}

// Each list of documents makes one segment.
pub fn SampleCatalog.of(lists: [List<Document>]) -> SampleCatalog {
  var sample = SampleCatalog { catalog: Catalog(), latest: rules_of([]), segments: Map() }
  for documents in lists { sample.add(documents) }
  sample
}

pub fn SampleCatalog.add(edit self, take documents: List<Document>) {
  built = segment.build(documents, @latest, @catalog.version)
  number = @catalog.next_segment
  @catalog.admit(built)
  @segments[number] = built
}

pub fn SampleCatalog.publish(edit self, lines: [SampleRule]) {
  @latest = rules_of(lines)
  reviews = @segments.map((number, built) => (number, review.examine(built.vocabulary, @latest)))
  @catalog.publish(Map.of_pairs(reviews))
}

// Documents for segments of these sizes, all with one text. Each id is its place, as in "2.0".
pub fn documents_by_size(sizes: [Size], text: Str) -> List<List<Document>> {
  List.filled_by(sizes.size, at => {
    List.filled_by(sizes[at], slot => english("{at + 1}.{slot}", text))
  })
}
