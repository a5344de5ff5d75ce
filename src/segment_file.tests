import system { FakeDisk }
import ./samples { SampleDocument, SampleLanguage, SampleRule, documents_of, english, rules_of }

with Fs, Disk, FileInfo, FileControl = FakeDisk.new()

fn saved(built: Segment) -> SegmentFile {
  Fs.files["segment"] = encode(built, 1)
  open(io.open("segment"), 1)
}

test "a segment reads back" (given: List<SampleDocument>, lines: List<SampleRule>) {
  built = segment.build(documents_of(given), rules_of(lines), 3)
  expect saved(built).read_all() == built
}

// This is what proofs assume in `reads_back`. The filler moves the edges of the blocks about.
test "each part of a segment reads back alone" (
  given: List<SampleDocument>,
  lines: List<SampleRule>,
  shift: u8,
) {
  filler = List.filled_by(terms_per_block - shift % 16, at => english("f{at}", "{at}"))
  built = segment.build(filler + documents_of(given), rules_of(lines), 1)
  file = saved(built)
  expect file.vocabulary() == built.vocabulary

  slots = List.filled_by(built.documents.size, slot => Slot(slot))
  expect file.documents(slots.reversed()) == built.documents.reversed()

  by_term = Map.of(built.postings, list => ((list.language, list.term), list.occurrences))
  for language in SampleLanguage.all {
    for list in built.postings {
      expect file.occurrences(language.tag, list.term)
        == (by_term.get((language.tag, list.term)) else [])
    }
  }
}

test "every term and document is found, whichever block it's in" {
  documents = List.filled_by(300, at => english("d{at}", "w{at} w{at} common"))
  file = saved(segment.build(documents, rules_of([]), 1))
  for at in 0..300 {
    expect file.occurrences("en", "w{at}") == [at, at]
    expect file.documents([at, 0]) == [documents[at], documents[0]]
  }

  expect file.occurrences("en", "common").size == 300
  expect ["a", "w1x", "z"].all(term => file.occurrences("en", term).is_empty())
  expect ["de", "es"].all(tag => file.occurrences(tag, "common").is_empty())
}

fn read_back() -> Segment { open(io.open("segment"), 1).read_all() }

test "a changed byte or a short file is noticed" {
  whole = encode(segment.build([english("a", "rent help")], rules_of([]), 1), 1)
  for at in 0..whole.size {
    Fs.files["segment"] = whole
    Fs.files["segment"][at] ^= 1
    expect read_back() fails Damaged { file: "segment", kind: :garbled }

    Fs.files["segment"] = whole[..at]
    expect read_back() fails Damaged { file: "segment", kind: :garbled }
  }
}

test "one segment's file can't pass for another's" {
  _ = saved(segment.build([], rules_of([]), 1))
  expect open(io.open("segment"), 2) fails Damaged { kind: :garbled, .. }
}
