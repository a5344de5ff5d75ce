# sift

sift is a command that searches the guidance of a city benefits office, in every language that the office
publishes. The office's staff add documents to a store, which is a folder, and search it. Its translators
keep a file of rules for each language's words, so that a search for "family" also finds "families".

The translators keep improving those rules. When they do, sift works out which documents the change
affects and reindexes only those, a batch at a time. Every document stays searchable in the meantime.

## Try it

Run these in the project's folder, to build the program and give it its name in your shell.

    stet build
    sift() { tmp/main "$@"; }

Make a store called `data`, add five documents to it, and search them. Each result shows its score, its id,
its language, the version of the rules that found it, and its title.

    $ sift init data examples/first.rules
    made a store with rules v1
    $ sift add data examples/guidance.jsonl
    indexed 5 documents with rules v1
    $ sift search data family
    0.499  care/en  en  rules v1  Childcare vouchers
    0.470  food/en  en  rules v1  Food benefits
    2 results

That missed the guidance on rent, which says "families". A search compares *terms*, which are what the rules
turn words into, and the first rules give those two words different terms. A translator has improved the
rules, so try them on a few words, and then publish them.

    $ sift terms examples/improved.rules en The families childcare
    The: (ignored)
    families: family
    childcare: child care
    $ sift publish data examples/improved.rules
    published rules v2
    left to do: 3 documents to reindex, 1 stale segment to clear

Reindex just one document for now. The search finds it by the new rules, and the others by the old ones.

    $ sift reindex data --batch 1 --steps 1
    reindexed 1 document
    left to do: 2 documents to reindex, 1 stale segment to clear
    $ sift search data family
    0.142  care/en  en  rules v1  Childcare vouchers
    0.134  food/en  en  rules v1  Food benefits
    0.126  rent/en  en  rules v2  Help with rent
    3 results

Look at the work that's left, and finish it. The next section explains the report's words.

    $ sift status data
    rules v2, 5 documents
    segment  state    built with  read by  documents  affected  superseded
    1        stale    v1          v1               4         2           1
    2        current  v2          v2               1         0           0
    left to do: 2 documents to reindex, 1 stale segment to clear
    $ sift reindex data
    reindexed 2 documents
    repacked the unaffected documents of segment 1
    nothing left to do: every segment is current

## How it works

A store keeps its documents in *segments*, which are files that never change once they're written. When a
document is replaced, removed or reindexed, its old copy stays in its segment and is called *superseded*.
No search finds it, because the store's *catalog* says which copy of each document is the current one.

A segment records the version of the rules that built it, and a query is read separately for each segment.
It also lists its *original words*, which are the runs of characters between whitespace, exactly as they
were written. That list is its *vocabulary*.

When new rules are published, sift runs them over each vocabulary. If no word's terms change, the segment
is *current* at once, and its queries are read by the new rules. Otherwise it's *stale*, and keeps its older
rules. Its documents that have a changed word are the *affected* ones. `reindex` indexes those again first.
Then it *repacks* the others, which means that it copies them to a new segment with the terms that they have.

## Commands

`sift --help` lists them all. Besides those above, `list`, `show` and `remove` deal with documents, and
`rules` prints a published rule file. `preview` shows which words a draft of the rules would change,
`compact` merges small segments, and `verify` compares the store with a fresh index.

Commands may run at the same time. The *writers*, which are `init`, `add`, `remove`, `publish`, `reindex` and
`compact`, take turns, and a search doesn't wait for them. A reindex may be stopped and started again at
any point.

The exit code is 1 for a refused request, 2 for a wrong command line, 3 for a file that can't be
read or written or a store that was replaced, and 4 for a damaged store. It's damage if a command needs a
segment or a rule version that the catalog lists, and its file is missing.

## Documents

A document is a line of JSON with an `id`, a `language`, a `text` and, optionally, a `title`. An id is unique
across all languages, and adding it again replaces the document. `add` refuses an id that begins or ends with
whitespace, a no-break space included, or has a direction mark anywhere (U+061C, U+200E, U+200F, U+202A to
U+202E, U+2066 to U+2069).

## Searching

`search` finds the documents that have all of a query's words, or with `--any`, at least one of them.
`--language` keeps it to one language, `--limit` says how many results to print, and `--explain` shows the
terms that each version of the rules makes of the query. Results are scored by BM25, a standard formula that
favors rare words and short documents. Scores are compared to about ten significant digits, and ties go by id.

Put a phrase in quotes, and add `--passages` to see where it was found.

    $ sift search data '"family at risk"' --passages
    0.946  rent/en  en  rules v2  Help with rent
      Grants for [families] [at] [risk] of eviction.
    1 result

A word that begins with `"` or `“` opens a phrase, and the first word that ends with another `"` or `”`
closes it. That may be the same word, as in `“上海”`. A phrase that's never closed is refused. Any other
quote mark is just a sign, as in `5"`. A shell removes straight quotes, so put single ones around them.

A document has a phrase where the phrase's terms come in a row in its title, or in its text. Ignored
words, signs and line ends leave no gap: with `ignore of your`, `"proof of income"` finds "proof of your
income". A phrase acts as one word of the query, with `--any` and in the score. It counts once for each
place where it starts, and one with no terms is ignored.

`--passages` adds a piece of each result's text, with or without phrases. It's built around the start of
the text's earliest phrase, or else its first marked word, or else its first word, with the whole words
that fit in 20 characters before and 40 after. Square brackets mark a word that gives a term to a phrase,
or has a term of an unquoted word, by the rules that the result names. `…` shows that text is left out.

## Rule files

A heading such as `[en]` or `[pt pt-br]` begins the rules for those languages, and may be repeated. A line
that starts with `#` is a comment. Each word, in a text or in a rule, is *folded* to lower case and to Unicode's
plain forms (NFKC), so `™` is `tm`, `²` is `2` and a full-width `Ａ` is `a`. Only `break` comes before that.
The words of a title, a text or a query go through these rules in order.

| Line | Meaning |
|-|-|
| `break ™ ¹ ²` | Cut a word at each of these characters, and drop the character. |
| `replace á à = a` | Replace these letters anywhere. With nothing after `=`, drop them. |
| `join ' -` | Words are split at every sign, except at one of these between two letters. |
| `word 住房 补贴` | Cut Chinese, Japanese, Thai, Lao, Khmer and Burmese at the longest listed word, or else into letters. |
| `split childcare = child care` | Split a compound. |
| `ignore the of` | Leave these out. |
| `keep news` | Never take an ending off these. |
| `ending s ing`, `ending ies = y` | Drop or replace the longest ending that fits. |
| `min-stem 3` | An ending fits if it leaves this many characters. 3 is the default. |

Each item of `break` is one visible character, taken exactly as it's written, and several such lines add
up. The line above lets `snap` find "SNAP™" and `500` find "$500²", and leaves "apartment" and "21"
alone. Each part of a word is folded and goes through the other rules by itself, so no `replace`, `join`
or `word` reaches across the cut.

After each replacement, with a line's items taken left to right, accents join their letters again as in
folding. So `replace ẹ = e` turns "ẹ́" into "é", which a later `replace é = e` turns into "e".

Spell listed words properly. Each word of a `word`, `split`, `ignore`, `keep` or `ending` line, on either
side of `=`, is folded and then goes through its language's `replace` lines, once and in order, as a text's
word does. So with `replace á = a`, `ignore más` and `ignore mas` both leave out "más" and "mas". All of
the language's `replace` lines count, above or below the word and under a repeated heading, and under
`[es pt]` each language uses its own. They don't touch the items of `break`, `join` or `replace`, and a
listed word isn't cut at signs.

`init`, `preview`, `publish` and `terms` refuse a file that has a mistake, and name the first bad line.
That includes:
- A comment after a rule. No word of a rule may begin with `#`, unless `join` lists it or `replace`
  looks for it, as in `join #` or `replace # = sharp`.
- A carriage return that no line feed follows, even in a comment. Lines are counted by line feeds.
- A listed word that `replace` leaves empty, on either side of `=`, as in `ending ь` with `replace ь =`.
- Two endings, or two compounds, that come out the same while their results don't. The later line is named.

## What's proved, and what's tested

The proofs compare the index with the documents' own texts, as src/model.stet reads them. They're
about commands that succeed. They suppose that the store was sound when the command began, that a file
reads back as it was saved (`files_hold` in src/store.stet), and so that nobody copies other files into the
store's folder while a command runs.

`stet prove` proves these things.
- A segment lists every original word of its documents, with the word's terms and exactly the documents
  that have it. It counts each document's terms exactly. That holds whether it was built or repacked.
- After every command, each segment is indexed by the rules that read its queries. The documents that
  are marked as affected are exactly those that the latest rules read differently.
- Publishing declares a segment current exactly when the new rules give identical terms for all its
  original words. It then has the terms that rebuilding would give.
- At any point of a reindex, a search finds exactly the current documents that have the words and
  phrases, by the rules that each result names. It lists each once, in the order of their rounded scores and
  then their ids, up to the limit.
- A phrase counts once for each place where it starts in the title or the text. Any run of words from
  a document's text is a phrase that it has, unless its rules ignore them all.
- A result's passage is worked out from the current copy of its document, by the rules that the result
  names. What the passage then shows is only tested.
- The plan for a reindex picks only affected documents, at most a segment's worth at a time. It repacks
  nothing until they're done, and ends exactly when every segment is current. That `reindex` follows the
  plan is only tested, but each step is proved to move the documents that it reports.
- The list of remaining work has exactly the affected documents and the stale segments. Given that list,
  the report says "nothing left to do" exactly when no segment is stale.
- Reindexing and merging keep each document's text, drop no document, and bring back no removed or
  replaced copy.
- A finished index answers as a fresh one with the same documents and latest rules: the results, scores,
  order and passages are the same (src/freshness.stet). The same rule file isn't always the same rules, as
  "Stores from earlier builds" explains.
- When unused files are cleared away, no segment is picked that holds a current document by the saved
  catalog. A new segment never takes the number of an earlier one that the catalog has listed.

The program checks these things on every call: every block of a file that's read has the right checksum, a
document that's shown or moved has the id that the catalog expects there, a repacked segment's vocabulary has
the latest rules' terms, a document that matches has a length, and a score is a number.

The rest is only tested, by `stet test --scripts`.
- The claims call the same code as the program to cut a text or a query into words, to turn a word into
  terms, and to work out and round a score, so none of that is proved. Tests compare the scores with a separate
  formula, over generated histories of a store, and the order of small documents with exact arithmetic.
- Tests check how quotes make phrases, and compare the words that a passage shows and marks with a slow model.
- Tests check that segments, rules and the catalog read back, and that a term is found in a segment's file.
  The stores in test/saved have to go on giving the answers that are saved with them.
- Tests check how a rule file is read, and which rule files and ids are refused. They compare generated
  `replace` lines with a slow model that tries each in turn, both on texts and on listed words.
- Tests check that `add`, `remove` and `publish` carry out just what was asked, that a search is given the
  options that were typed, that a valid command succeeds, and that `reindex` and `compact` come to an end.
- Tests check that `init` overwrites no file of the user's, that unused files do get cleared away, and that a
  step repacks no more documents than fit in a segment.
- Tests check `preview`, `verify` and the rest of what's printed, and scripts measure speed and memory.
- Simulations try crashes, power cuts, failing disks, concurrent commands and replaced stores.

## Limits

### Words and rules
- A zero-width space splits a word, so `benefits` doesn't find a "benefits" that has one inside it.
- Turkish needs the line `replace İ = i`. Without it, `işsizlik` doesn't find "İşsizlik".
- A longer listed Chinese word hides a shorter one. With `word 住房 住房补贴`, `住房` doesn't find "住房补贴".
  A line end inside a listed word splits it, as in wrapped text.
- Some slips in a rule file are accepted, and may do nothing. They include `ending ies=y` with no spaces
  around the `=`, `、` between listed words, a `replace` of a bare accent, and a listed word that can never
  match, such as `ignore e-mail` with no `join -`. Try a draft with `terms` or `preview` to see what it does.
- An `ending` whose result begins with a bare accent doesn't join that accent to the stem.
- In a rule file, a full-width `＃` starts no comment, and U+2028 and U+0085 end no line. So
  `ignore the ＃ common` ignores "common".

### Phrases
- A sign after a closing quote keeps the phrase open. So `"child support".` is refused, and
  `"child support", "housing"` is one phrase of three words.
- A phrase can run across a sentence's end, so `"child support"` finds "each child. Support is".
- A rare word doesn't speed up a common phrase beside it.

### What's printed
- A passage never cuts a word, so a run of Chinese with no spaces is shown whole. `preview` also prints each
  changed run of Chinese whole, which can make it very long.
- A direction mark, which is ordinary in Hebrew and Arabic, prints as U+FFFD in titles and passages.
- `list` doesn't mark a stored id that `add` would refuse, and hides or replaces its stray characters.
  `show` and `remove` need the exact id.

### Documents and files
- Ids can look alike. `add` accepts a zero-width space, a soft hyphen or U+FEFF in one, and an
  accent that's typed either way. A correction under such an id leaves the old guidance in place.
- `add` keeps its turn until its input ends, and other writers wait for it. Save slow input to a file
  first.
- `compact` leaves a removed document's text in a stale segment. The text stays on disk until `reindex`.
- If an older `catalog` file is put back alone, the next writer deletes the newer segments.
- The catalog has no checksum of each file, so a file from another copy of the store can go unnoticed.
- A copy of a store with no `queue/` folder can be searched, but can't be changed until that folder is made
  again. It's empty, so tools such as git drop it.
- The store's path may be a link, but no link inside its folder is followed.
- A writer may report that its store was replaced after its change has reached the old store.

## Backups

**Stop all writers before you copy or restore a store,** and copy it whole. A copy that's made while a writer
runs may lack files, with no error.

If a writer's store is replaced anyway, it fails with exit code 3, says so, and leaves the new store alone.
The old store keeps whatever had been saved to it, which may be the whole change.
- If another folder takes the store's place, by a move, a switched link, or deleting the folder and making it
  again, the new store is safe at every instant. A search that has begun answers from the old folder, or fails
  in the same way if its files have gone.
- If files are copied into the store's own folder, as by `cp -r backup/. data`, a writer notices the new
  `catalog`, which it checks just before it saves or removes each file. It can't notice, and may damage the
  new store, before that file has been copied, or in the instant between a check and that save or removal.
- Nor can it notice files that are copied in while it waits for its turn, or between two steps of `reindex` or
  `compact`, unless they're from before its last step. They look like another writer's change, so it works
  out its own change afresh from them.

A command's own store is the one that it finds once it has read its rule file or opened its input. While that
store is partly deleted, the command may report a missing file instead.

## Stores from earlier builds

A store that an earlier build of sift saved goes on answering as it did, and it answers phrases with no
reindex. A document that's stored under an id that `add` now refuses can still be found, shown and removed.

Each version of its rules keeps the meaning that it had, even if its file would now be refused. In a version
that was saved before `replace` applied to listed words, those words are still only folded. In one from
before accents joined their letters after a replacement, they stay apart.

So such a store may answer differently from a fresh one with the same rule file. To bring it up to date,
`publish` that file again and `reindex`. That makes a new version, once, if the file has a `replace` line.
Those earlier builds can't read a version that this one has saved, and report it as damaged.

## Size

With 200,000 documents (245 MB), adding them took 14 s, a search 0.04 to 0.14 s, publishing 1 s, and
a reindex that affected a third of them 14 s, each in under 150 MB of memory. Every command reads the
whole catalog, which has an entry for each document, and every change rewrites it.

Memory also grows with the text in a segment, which holds up to 4,096 documents of any size. Chinese
with no `word` rules costs the most: 25 MB of it took 0.8 GB to add, and 0.5 GB to publish new rules for.
`publish` holds the catalog, the rules and one segment at a time, and `preview` also what it prints. For 50,000
Chinese documents and 20,000 new `word` lines, they took 0.1 GB and 0.55 GB.
A search keeps a count for each of its words in each document that has any, so 1,000 words over 100,000
documents took 2 s and 0.9 GB.

Every search reads the rule files that it needs. With 100,000 listed Chinese words and 3,000 `replace` lines
it took 0.05 s, and with 100,000 Spanish compounds and 5 such lines 0.12 s. Those 3,000 lines made `add`,
`publish` and a common phrase take up to 1.4 times as long, or 2.3 times if every letter was replaced.

One step of a reindex repacks as many stale segments as fit in one. 50,000 documents that came in 500 `add`s
took 2.5 s to reindex, against 1.2 s if they came in one.

Segments don't store where terms come, so a phrase reads each current document that has all of its terms,
a segment's worth at a time. Among the 200,000, a phrase took 0.08 s if 131 documents had its words and
0.15 s if 2,000 did, against 0.1 s unquoted. If nearly all of them did, it took 5 s.
