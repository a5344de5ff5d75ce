# Notes

## Open questions
- **Do the words of a replaced or removed document still count among a segment's "original words"?**
  Taken strictly: they do. So a segment whose affected documents have moved out is never just
  relabeled. Its other documents are copied, with the terms that they have, to a new segment.
- **What is an "original word", when the rules that split words can change?** A run of characters
  between whitespace, exactly as it was written. No rule can reach across whitespace.
- **Does "exactly as a fresh one would" cover the rule version that a result names?** It covers the
  documents, their scores and their order. The version is the store's latest, which in a fresh store
  has the number 1.

## Rules that must always hold
1. Every current document is searchable exactly once, at every moment of a reindex. A replaced or
   removed one is never found.
2. A query is read by the rules of the segment that it's searching, and each result names them.
3. A segment is declared current without rebuilding only if the new rules give identical terms for
   all its original words.
4. Only the documents that a rule change affects are reindexed, and they go before any other work.
5. The report says that nothing is left only when that's so, and the index then answers exactly as a
   fresh one would.
6. A crash or a full disk never loses a change that was confirmed, and never leaves half of one.
