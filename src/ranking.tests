import ./sample_catalog { SampleCatalog }
import ./samples { english }
import ./segment { SegmentNumber, Slot }

// The first segment has a, b and c, of 2, 2 and 5 terms. The second has a newer copy of a.
fn three_documents() -> Catalog {
  documents = [english("a", "1 2"), english("b", "1 2"), english("c", "1 2 3 4 5")]
  SampleCatalog.of([documents, [documents[0]]]).catalog
}

fn ranked(given: [(SegmentNumber, Slot, Match)], need: Need = :every_clause) -> Text {
  matches = Map.of(given, ((number, slot, found)) => (Place { segment: number, slot }, found))
  hits = rank(three_documents(), matches, need)
  hits.map(hit => "{hit.id} {hit.score.to_fixed(3)}").join(", ")
}

// The scores were worked out by hand. Here ln(1 + 2.5 / 1.5) * 2.2 / 1.9 is 1.136.
expect ranked([(1, 1, [1])]) == "b 1.136"

test "a replaced copy is neither found nor counted" {
  expect ranked([(1, 0, [1]), (1, 1, [1])]) == "b 1.136"
}

test "shorter documents and more occurrences rank higher, and ids break ties" {
  expect ranked([(1, 2, [1]), (1, 1, [1]), (2, 0, [1])]) == "a 0.155, b 0.155, c 0.105"
  expect ranked([(1, 2, [5]), (1, 1, [1])]) == "c 0.760, b 0.544"
}

test "an ignored word isn't needed, and isn't enough" {
  expect ranked([(1, 1, [1, none])]) == "b 1.136"
  expect ranked([(1, 1, [none])], each(Need.all)) == ""
  expect ranked([(1, 1, [1, 0])]) == ""
  expect ranked([(1, 1, [1, 0])], :any_clause) == "b 1.136"
}

// Ranks documents with these lengths and matches, and returns their positions, best first.
fn order_of(documents: [(Int, Match)]) -> List<Int> {
  texts =
    List.filled_by(documents.size, at => english(at.zero_pad(4), "x ".repeat(documents[at].0)))
  sample = SampleCatalog.of([texts]).catalog
  var matches: Matches = Map()
  for slot, (_, found) in documents { matches[Place { segment: 1, slot }] = found }
  rank(sample, matches, :any_clause).map(hit => Int(sample.homes[hit.id].slot))
}

test "the results for one word are in the order that exact arithmetic gives" {
  average = each(7..40)
  var documents = List<(Int, Match)>()
  for length in 6..=2 * average - 6 {
    for count in 1..=6 { documents.push((length, [count])) }
  }

  // By the formula, a score falls as (average + 3 * length) / count rises. Each count divides 60.
  expected = List
    .filled_by(documents.size, at => Int(at))
    .sorted_by(at => (average + 3 * documents[at].0) * 60 / (at % 6 + 1))
  expect order_of(documents) == expected
}

test "documents tie if they have the same counts, of different but equally rare words" (
  counts: [u8; 4],
) {
  rotations = List.filled_by(4, start => {
    var found: Match = []
    for at in 0..4 { found.push(Int(counts[(start + at) % 4]) + 1) }
    (1024, found)
  })

  expect order_of(rotations) == [0, 1, 2, 3]
}

test "scores that only print alike go best first" {
  expect order_of([(10_001, [5000]), (10_000, [5000])]) == [1, 0]
}
