// Starts a new rule version, from a review of each segment's vocabulary.
part of store

// Makes these the latest rules. It marks the documents that they affect, but reindexes nothing.
pub fn Store.publish(edit self, draft: Rules) {
  claim identical(@catalog.homes, old @catalog.homes)
  claim every contents: Contents {
    if succeeds and files_hold(contents) and contents.fits(old @catalog) {
      contents.fits(@catalog) and contents.has_rules(@catalog.version, draft)
    }
  }

  // No earlier rule file is overwritten.
  claim before save_rules(_, version, _) { version > old @catalog.version }

  reviews = @examine(draft)
  prove every contents: Contents {
    every number, before in @catalog.segments {
      if files_hold(contents) and contents.fits(@catalog) {
        every entry: catalog.Entry {
          if entry.affected == reviews[number].affected {
            is_entry_of(entry, contents.segments[number], contents.rules[before.version], draft)
              and if reviews[number].is_unchanged {
                is_entry_of(entry, contents.segments[number], draft, draft)
              }
          }
        }
      }
    }
  } by {
    review_updates_entry(
      contents.segments[number],
      contents.rules[before.version],
      draft,
      reviews[number],
    )
  }

  @catalog.publish(reviews)
  save_rules(@folder, @catalog.version, draft)
}

fn Store.examine(self, draft: Rules) -> Map<SegmentNumber, Review> {
  claim every contents: Contents {
    if succeeds and files_hold(contents) { contents.are_reviews(result, @catalog, draft) }
  }

  var reviews = Map<SegmentNumber, Review>()
  for number, _ in @catalog.segments {
    invariant every other, _ in @catalog.segments { _rest.has(other) or reviews.has(other) }
    invariant every contents: Contents {
      if files_hold(contents) {
        every other, found in reviews {
          contents.segments.get(other) is some(sealed) and found.is_of(sealed.vocabulary, draft)
        }
      }
    }

    reviews[number] = @examine_segment(number, draft)
  }

  reviews
}

fn Store.examine_segment(self, number: SegmentNumber, draft: Rules) -> Review {
  claim every contents: Contents {
    if succeeds and files_hold(contents) {
      contents.segments.get(number) is some(sealed) and result.is_of(sealed.vocabulary, draft)
    }
  }

  review.examine(@open_segment(number).vocabulary(), draft)
}
