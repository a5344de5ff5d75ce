# Notes

## Open questions
None.

## Rules that must always hold
1. At every moment of a reindex, a search finds exactly the current documents that have its words and
   phrases, each once. A replaced or removed document is never found.
2. A query is read by the rules of the segment that it's searching, and each result names them.
3. A segment is declared current without rebuilding only if the new rules give identical terms for
   all its original words.
4. Only the documents that a rule change affects are reindexed, and they go before any other work.
5. The report says that nothing is left only when that's so, and the index then answers exactly as a
   fresh one would.
6. The terms that `terms` shows for a file are those that searches use, once that file is published and
   the reindex is done. That holds even if an earlier build had published the same file.
7. Spellings that a language's `replace` lines turn into the same letters and accents have the same effect,
   in a text and as listed words, however those accents were typed.
8. A store that an earlier build saved goes on answering as it did, even where that goes against rule 7, and
   answers phrases with no reindex. It can still be given new rules, reindexed, compacted and verified, even
   if it holds a rule file or an id that would now be refused. A version doesn't record the built-in folding
   and splitting (Unicode 17), so those can't change.
9. A crash or a full disk never loses a change that was confirmed, and never leaves half of one.
10. A change is only saved to the store that it was worked out from. No command removes or overwrites the
    files of a store that was put in its own store's place, within the limits in README.md's "Backups".
11. A search with no phrase pays nothing for phrases. In a large store, a phrase with a rare word in it is
    about as quick as its words unquoted.

## Other rules

### Documents
- Within one input to `add`, the last line with an id wins.
- One bad line refuses a whole `add`, and one unknown id a whole `remove`.
- Language tags ignore case, and there's no fallback from `pt-br` to `pt`. A language with no table
  is only folded and split.

### Words
- No rule can reach across whitespace. A word that `break` cuts is still one original word, whose terms are
  its parts', in order.
- Accents count, unless a table replaces them. Invisible characters don't, apart from the zero-width space.

### Rule files
- An item of `break` is one code point, so a letter with a separate accent is refused.
- The last `min-stem` wins, and `replace` doesn't touch its number.
- The first bad line is judged by every good `replace` line, even one below another mistake. A `replace`
  line that's bad itself, or is under a bad heading, counts for no language.
- A comment after `join` is read as more signs, and is refused if it has a word that's longer than one.
- Publishing the latest rule file again does nothing, apart from the case in README.md's "Stores from earlier
  builds". It's still checked like a new one. Any other text makes a new version, even in the middle of a
  reindex, and the remaining work is worked out afresh.

### Searches
- A document has an unquoted word if it has all of that word's terms, anywhere. The word counts as often
  as the rarest of those terms. Repeating it, spelled the same, adds nothing.
- A word that a document's rules ignore isn't needed to find it. A query of only such words finds
  nothing.
- A quote mark that stands alone opens or closes a phrase, and is no word of it. So `" child support "`
  repeats `“child support”`, and `"` by itself is never closed.
- A score is worked out over the current documents of the same language, and a title counts like the text.
- A passage comes from the text alone, even if the result matched by its title. Its brackets and `…`
  don't count toward the 20 and 40 characters, so it may end in the middle of a long phrase.
- In a finished index, a result names the store's latest version, where a fresh store's would name v1.

### Segments and files
- New documents always get the latest rules. Nothing is reindexed or merged until it's asked for.
- The words of a superseded copy still count among its segment's original words. So a segment whose
  affected documents have moved out is repacked, and never just relabeled.
- `reindex` repacks stale segments in the order of their numbers. Those that share a step count once for
  `--steps`.
- A removed document's text stays on disk until its segment is vacated, by `reindex` or `compact`. If
  a reader is running then, the file stays until a later change.
- What a failed or killed command wrote stays on disk until the next writer starts with no reader running.
- A store that's moved away or deleted under a writer counts as replaced, even if nothing takes its place.
- `reindex` and `compact` stop, and report damage, at a segment file that lacks the documents that the
  catalog says it has.
