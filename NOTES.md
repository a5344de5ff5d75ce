# Notes

## Open questions
None.

## Rules that must always hold
1. Every current document is searchable exactly once, at every moment of a reindex. A replaced or
   removed one is never found.
2. A query is read by the rules of the segment that it's searching, and each result names them.
3. A segment is declared current without rebuilding only if the new rules give identical terms for
   all its original words.
4. Only the documents that a rule change affects are reindexed, and they go before any other work.
5. The report says that nothing is left only when that's so, and the index then answers exactly as a
   fresh one would.
6. A crash or a full disk never loses a change that was confirmed, and never leaves half of one.
7. A store that an earlier build saved goes on answering as it did. It can still be given new rules,
   reindexed, compacted and verified, even if it holds a rule file or an id that would now be refused.
   A version doesn't record the built-in folding and splitting (Unicode 17), so those stay as they are.
8. At every moment of a reindex, a phrase finds exactly the current documents that have it by their own
   segment's rules, each once.
9. Phrases ask nothing new of a store. One that was saved earlier answers them at once, and they add no
   document to a reindex.
10. A search with no phrase pays nothing for phrases. In a large store, a phrase with a rare word is
    about as quick as its words unquoted.
11. Two spellings that a language's `replace` lines make the same have the same effect as listed words,
    as they do in a text. By rule 7, that leaves out a version that was saved before `replace` applied to
    listed words.
12. The terms that `terms` shows for a file are those that searches use, once that file is published and
    the reindex is done. That holds even if an earlier build had published the same file.
13. In a language with no `replace` line, a listed word is only folded.
14. A change is only saved to the store that it was worked out from. No command removes or overwrites the
    files of a store that was put in its own store's place, within the limit in README.md's "Backups".
15. Spellings that `replace` turns into the same letters and accents have the same terms, however those
    accents were typed. By rule 7, that leaves out a version that was saved before accents were joined again.

## Other rules
- An original word is a run of characters between whitespace, exactly as it was written. No rule can
  reach across whitespace.
- The words of a replaced or removed document still count among its segment's original words. So a
  segment whose affected documents have moved out is repacked, and never just relabeled.
- "As a fresh one would" covers the documents, their scores, their order and their passages. The version
  that a result names is the store's latest, which in a fresh store has the number 1.
- A word that `break` cuts is still one original word, whose terms are its parts', in order. So adding
  or removing a `break` reindexes just the documents whose words it changes.
- An item of `break` is one code point, so a letter with a separate accent is refused. So are control
  characters and invisible ones, such as a soft hyphen or a zero-width space.
- An id is unique across languages. Adding one again replaces the document, and within one input the
  last line wins.
- One bad line refuses a whole `add`, and one unknown id a whole `remove`.
- Language tags ignore case, and there's no fallback from `pt-br` to `pt`. A language with no table
  is only folded and split.
- Accents count, unless a table replaces them. Full-width forms and invisible characters don't.
- A document has an unquoted word if it has all of that word's terms, anywhere. The word counts as often
  as the rarest of those terms. Repeating it, spelled the same, adds nothing.
- A quote mark that stands alone opens or closes a phrase, and is no word of it. So `" child support "`
  repeats `“child support”`, and `"` by itself is never closed.
- A passage comes from the text alone, even if the result matched by its title. Its brackets and `…`
  don't count toward the 20 and 40 characters, so it may end in the middle of a long phrase.
- A word that a document's rules ignore isn't needed to find it. A query of only such words finds
  nothing.
- Titles are searched like the text. Scores are BM25, over the current documents of the same
  language. They're compared to about ten significant digits, and ties go by id.
- A heading may be repeated. The last `min-stem` wins, and `replace` doesn't touch its number.
- The first bad line is judged by every good `replace` line, even one below another mistake. A `replace`
  line that's bad itself, or is under a bad heading, counts for no language.
- `break #` is refused as a comment. A comment after `join` is read as more signs, and is refused if it
  has a word that's longer than one.
- Publishing the latest rule file again does nothing, unless an earlier build saved it without joining
  accents and it has a `replace` line. Either way it's checked like a new one. Any other text makes a new
  version, even in the middle of a reindex, and the remaining work is worked out afresh.
- `reindex` repacks stale segments in the order of their numbers. Those that share a step count once for
  `--steps`.
- New documents always get the latest rules. Nothing is reindexed or merged until it's asked for.
- A store that's moved away or deleted under a writer counts as replaced, even if nothing takes its place.
- Writers take turns. A search doesn't wait for them.
- A removed document's text stays on disk until its segment is vacated, by `reindex` or `compact`. If
  a reader is running then, the file stays until a later change.
- What a failed or killed command wrote stays on disk until the next writer starts with no reader running.
- `reindex` and `compact` stop, and report damage, at a segment file that lacks the documents that the
  catalog says it has.
