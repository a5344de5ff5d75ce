// A sealed segment on disk, laid out so that a search reads only the terms that it asks for:
//
//   document blocks | the vocabulary | term blocks | the directory | the directory's offset
import bytes { Bytes }
import io
import ./block
import ./contents { Contents }
import ./damage { Damaged }
import ./document { Document }
import ./language { Language }
import ./rules { Version }
import ./segment { Postings, Segment, SegmentNumber, Slot, Word }

const documents_per_block = 16  // This is part of the format.
const terms_per_block = 128
const offset_size = 8

data Extent { offset: Size, size: Size }
data TermBlock { language: Language, first_term: Text, extent: Extent }

data Directory is Bytes {
  number: SegmentNumber,
  built_with: Version,
  documents: List<Extent>,
  vocabulary: Extent,
  terms: List<TermBlock>,
}

pub fn encode(segment: Segment, number: SegmentNumber) -> List<u8> {
  var out = List<u8>()
  documents = segment.documents.chunks(documents_per_block)
    .map(chunk => append(edit out, block.encode(chunk)))
  vocabulary = append(edit out, block.encode(segment.vocabulary))
  terms = segment.postings.chunks(terms_per_block).map(chunk => TermBlock {
    language: chunk[0].language,
    first_term: chunk[0].term,
    extent: append(edit out, block.encode(chunk)),
  })

  directory = Directory { number, built_with: segment.built_with, documents, vocabulary, terms }
  extent = append(edit out, block.encode(directory))
  out.put_le64(u64(extent.offset))
  out
}

fn append(edit out: List<u8>, encoded: [u8]) -> Extent {
  extent = Extent { offset: out.size, size: encoded.size }
  out.extend(encoded)
  extent
}

pub type SegmentFile { file: io.File, directory: Directory }

pub spec fn SegmentFile.number(self) -> SegmentNumber { @directory.number }

// Each read so far has given a part of the segment that was saved. Proofs assume this, and this
// module's tests check it.
pub spec fn reads_back(contents: Contents) -> Bool {
  (every SegmentFile.read_all(file) returned sealed {
    contents.segments.get(file.number()) == sealed
  })
    and (every SegmentFile.vocabulary(file) returned words {
      contents.segments.get(file.number()) is some(sealed) and sealed.vocabulary == words
    })
    and (every SegmentFile.documents(file, slots) returned found {
      contents.segments.get(file.number()) is some(sealed)
        and found.size == slots.size
        and every at, slot in slots { sealed.documents.get(slot) == found[at] }
    })
    and (every SegmentFile.occurrences(file, language, term) returned slots {
      contents.segments.get(file.number()) is some(sealed) and every slot: Slot {
        slots.count_of(slot) == segment.tally(sealed.postings, :one_term(language, term), slot)
      }
    })
}

pub fn open(take file: io.File, number: SegmentNumber) -> SegmentFile {
  claim if succeeds { result.number() == number }

  extent = directory_extent(file) else fail Damaged { file: file.name }
  directory = read_block<Directory>(file, extent)
  if directory.number != number { fail Damaged { file: file.name } }
  SegmentFile { file, directory }
}

fn directory_extent(file: io.File) -> Extent? {
  end = try Size.of(file.size() - offset_size)
  trailer = try file.read_exact(end, offset_size)
  offset = try Size.of(try trailer.le64(0))
  Extent { offset, size: try Size.of(end - offset) }
}

fn read_block<T: Bytes<bytes.Anywhere> + Owned>(file: io.File, extent: Extent) -> T {
  encoded = file.read_exact(extent.offset, extent.size) else fail Damaged { file: file.name }
  block.decode<T>(encoded, file.name)
}

pub fn SegmentFile.vocabulary(self) -> List<Word> {
  read_block<List<Word>>(@file, @directory.vocabulary)
}

// Returns a slot for each occurrence of the term, in ascending order.
pub fn SegmentFile.occurrences(self, language: Language, term: Str) -> List<Slot> {
  after = @directory.terms.partition_point(
    terms => (terms.language[..], terms.first_term[..]) <= (language[..], term)
  )
  if after == 0 { return [] }

  for postings in take read_block<List<Postings>>(@file, @directory.terms[after - 1].extent) {
    if postings.language == language and postings.term == term { return postings.occurrences }
  }

  []
}

// Returns the documents in these slots, and reads only the blocks that hold them.
pub fn SegmentFile.documents(self, slots: [Slot]) -> List<Document> {
  var blocks = Map<Int, List<Document>>()
  slots.map(slot => {
    at = slot / documents_per_block
    extent = @directory.documents.get(at) else fail Damaged { file: @file.name }
    documents = blocks.get_or_insert_by(at, () => read_block<List<Document>>(@file, extent))
    copy (documents.get(slot % documents_per_block) else fail Damaged { file: @file.name })
  })
}

pub fn SegmentFile.read_all(self) -> Segment {
  Segment {
    built_with: @directory.built_with,
    documents: @directory.documents.flat_map(extent => read_block<List<Document>>(@file, extent)),
    vocabulary: @vocabulary(),
    postings: @directory.terms.flat_map(terms => read_block<List<Postings>>(@file, terms.extent)),
  }
}
