# Notes

## Open questions
- **Do the words of a replaced or removed document still count among a segment's "original words"?**
  Taken strictly: they do. So a segment whose affected documents have moved out is never just
  relabeled. Its other documents are copied, with the terms that they have, to a new segment.
- **What is an "original word", when the rules that split words can change?** A run of characters
  between whitespace, exactly as it was written. No rule can reach across whitespace.
- **Does "exactly as a fresh one would" cover the rule version that a result names?** It covers the
  documents, their scores and their order. The version is the store's latest, which in a fresh store
  has the number 1.
- **Should "snap" find "SNAP™", and "benefits" find "benefits¹"?** They don't. Such signs are spelled
  out before any rule runs, to give "snaptm" and "benefits1", and `replace ™ =` would drop the "tm" of
  "apartment". Splitting there would change the answers of saved stores, so see the next question.
- **Should a rule version record the built-in folding and splitting too?** It records only the rule
  file. So that code, and its Unicode version (17), can't change without losing words in segments that
  are called current, until another version is published and reindexed.
- **Should a rule file be refused if it can't mean what it says?** These are accepted: a `# comment`
  after a rule, whose words join the rule; a word that can never match, as in `ignore e-mail` with no
  `join -`; and lines that end in a lone CR, which count as one line. Only `preview` and `terms` show it.
- **Should `add` read all of its input before it takes its turn?** It doesn't, to save memory and disk.
  So a stalled input holds up every writer, and one that comes from another writer hangs both.
- **Should the catalog record a checksum of each file?** It doesn't. So a segment from another copy of
  the store, with the same ids and lengths, passes `verify` and gives that copy's texts.
- **Should an id be refused if it has a direction mark, or a space at either end?** It's accepted, but
  `list` and `search` don't show those, so two ids can look alike.

## Rules that must always hold
1. Every current document is searchable exactly once, at every moment of a reindex. A replaced or
   removed one is never found.
2. A query is read by the rules of the segment that it's searching, and each result names them.
3. A segment is declared current without rebuilding only if the new rules give identical terms for
   all its original words.
4. Only the documents that a rule change affects are reindexed, and they go before any other work.
5. The report says that nothing is left only when that's so, and the index then answers exactly as a
   fresh one would.
6. A crash or a full disk never loses a change that was confirmed, and never leaves half of one.
7. A store that an earlier build saved goes on answering as it did.

## Other rules
- An id is unique across languages. Adding one again replaces the document, and within one input the
  last line wins.
- One bad line refuses a whole `add`, and one unknown id a whole `remove`.
- Language tags ignore case, and there's no fallback from `pt-br` to `pt`. A language with no table
  is only folded and split.
- Accents count, unless a table replaces them. Full-width forms and invisible characters don't.
- A document has a query's word if it has all of that word's terms, anywhere. There are no phrases.
  The word counts as often as the rarest of those terms. Repeating it, spelled the same, adds nothing.
- A word that a document's rules ignore isn't needed to find it. A query of only such words finds
  nothing.
- Titles are searched like the text. Scores are BM25, over the current documents of the same
  language, and ties go by id.
- A heading may be repeated. Two results for one ending or compound are refused. The last `min-stem` wins.
- Publishing the latest rule file again does nothing. Any other text makes a new version, even in
  the middle of a reindex, and the remaining work is worked out afresh.
- New documents always get the latest rules. Nothing is reindexed or merged until it's asked for.
- Writers take turns, and `add` keeps its turn until its input ends. A search doesn't wait for them.
- A removed document's text stays on disk until its segment is vacated, by `reindex` or `compact`. If
  a reader is running then, the file stays until a later change.
- What a failed or killed command wrote stays on disk until the next writer starts with no reader running.
- `reindex` and `compact` stop, and report damage, at a segment file that lacks the documents that the
  catalog says it has.
