# Reviews

The five bugs below have since been fixed, and README.md now covers backups. The other gaps are open.

## 2027-01-08, at 177332e

Two bugs, and some known gaps for the owner to decide.

### What I tried
These turned up nothing:
- 1,400 random histories of `add`, `remove`, `publish`, `reindex` and `compact`, against a separate model
  of README.md's rules. The terms and refused lines of 6,200 rule files agreed, and so did the results and
  scores of 18,000 searches with words and phrases.
- Two searchers and two writers at once, beside 248 rounds of `publish` and then a `reindex` or `compact`
  that was killed at a random moment. Each search found every document once, and no confirmed change was lost.
- Each of a store's files cut short, or with a byte changed, at every seventh byte. Every command that I
  ran on those reported damage or gave the right answer.
- Odd JSON, ids, titles, queries and limits, and piping `show` into `add` and `rules` into `publish`.

### Bug 1: a running writer destroys a store that's put in its folder's place
Input: a backup is restored whole, as README.md advises, while an `add` is running.

    doc() { echo "{\"id\":\"$1\",\"language\":\"en\",\"text\":\"rent\"}"; }
    sift init data examples/first.rules
    for id in a b c; do doc $id | sift add data -; done
    cp -r data backup
    sift remove data b c                      # the mistake that the backup is to undo
    (sleep 1; doc z) | sift add data - &
    sleep 0.4; mv data data.bad; mv backup data
    sift list data                            # a, b and c
    wait; sift list data; sift verify data

Right answer: the restored store keeps a, b and c. The `add` may fail, or put z in either store. It was
never asked to remove anything, and by rule 1 in NOTES.md every current document stays searchable.

What it did: `add` reported success, and the restored store now lists only a and z. The segment files of b
and c were deleted from it, so their text is in neither folder. `verify` says that all is well.

Two more ways to see it:
- Through a link. `live` points to store `old`, and `ln -sfn new live` switches it to another store during
  `sift add live -`. The `add` succeeds. Then `new` lists `old`'s documents, none of its own, and `search`
  exits with 4. Two of its three segment files were overwritten or deleted.
- With no slow input. Copy a store of 20,000 documents, publish rules that affect most of them, start
  `reindex`, and after a second move the copy into place. In two tries of three, `search` and `verify` on
  the restored store then failed with `"m/rules/2": no such file or folder`.

### Bug 2: with a Chinese `replace` table, a phrase search takes minutes
Input: a `[zh]` table with 20,000 `word` lines and 3,000 one-letter `replace` lines, as for traditional to
simplified. README.md's "Size" has a table with that many. The store has 200,000 documents (237 MB), each of
12 sentences of 15 two-letter words, drawn from the list with the nth word's weight 1/n. No text has a letter
that's replaced, so the answers are the same without those lines.

| Command | Without the `replace` lines | With them |
|-|-|-|
| `search`, the 10th and 13th commonest words, unquoted | 0.12 s | 0.16 s |
| `search`, the same as a phrase (2,553 results) | 2.8 s | 128 s |
| `search`, the two commonest words as a phrase | 4.6 s | 199 s |
| `add` of all the documents | 19 s | 230 s |
| `publish` that only adds `[en]` and `ignore the` | 6.7 s | 149 s |

Other checks ran during part of the last column. On an idle machine, a similar store of 20,000 documents took
23 s for a phrase against 0.8 s, and 24 s to publish against 1.1 s.

Right answer: seconds, as without those lines. README.md gives 5 s for its slowest phrase in a store of this
size, and 0.06 s for a search with such a table. Other writers wait for the whole `add` or `publish`.

### Known gaps, for the owner to decide
README.md or NOTES.md names each of these. I tried them, and they could hurt a user.
- **A store whose latest rules an earlier build saved doesn't answer as a fresh one, and doesn't say so.**
  After `reindex`, the store in test/saved/accents says "nothing left to do", and `search inscripción` finds
  nothing. A fresh store with the same rule file and documents finds `escuela`. Rules 5 and 7 in NOTES.md pull
  apart here. Publishing the file again is the documented cure. Should `status` suggest it?
- **An older catalog makes the next writer delete the newer documents.** Add x, copy `catalog`, add y, and put
  the copy back. `verify` passes, and even a refused `remove data nosuch` then deletes y's segment file.
- **A segment file from another store can give wrong guidance.** With "rent 900" copied over a segment that had
  "rent 500" under the same id, `show` prints 900 and `verify` passes.
- **A correction under a look-alike id leaves the old guidance in the results.** `café` with its accent typed
  each way, and with a zero-width space, made three documents that are listed alike.
- **A slip in a rule file can be accepted in silence.** `ending ies=y` and `ignore e-mail` do nothing, and
  `ignore the ＃ common` drops "common" from searches.
- **Punctuation after a closing quote keeps the phrase open.** `"child support".` is refused, but
  `"child support", "housing"` is silently one phrase of three words. And `"child support"` finds
  "each child. Support is".
- **An `add` whose input stalls holds up every other writer,** with no message, even an urgent `remove`.

One more that isn't named, and loses nothing: a copy that drops empty folders, as git does, has no `queue/`.
It can be searched, but a change fails with exit code 3 until that folder is made again.

## 2027-01-08, second review, at 9c04b1a

Three more bugs, and more gaps for the owner. I didn't retry the two bugs above, and no code has changed since.

### What I tried
These turned up nothing:
- `preview`, `status`, `--passages` and `--explain` against a separate model, in 3,400 random histories with
  many scripts and half-done reindexes: 9,700 previews and 35,000 searches. The model took each word's terms
  from `terms`, so it couldn't judge a term that has spaces in it, as `split x = ﷺ` gives.
- Odd paths, a store inside a store, a hard-linked copy, and input from a named pipe. A link that leads out
  of a store's folder is refused.
- Limits on file size and open files, closed or full streams, and rule files in Latin-1 or UTF-16.
- 1,000 documents of 240 KB, words of 10 MB, a Chinese run of 2.8 MB, and 400,000 marks on one letter.

### Bug 1: after `replace`, a word isn't found by the spelling that `terms` shows for it
Input: Yoruba typed without its dots, as the ticket has Spanish typed without accents.

    printf '[yo]\nreplace ẹ = e\nreplace ọ = o\nreplace ṣ = s\n' > yo.rules
    sift init data yo.rules
    echo '{"id":"job","language":"yo","text":"iṣẹ́"}' | sift add data -
    sift terms yo.rules yo iṣẹ́ isé           # shows isé for both
    sift search data isé

Right answer: `job`. The table turns "iṣẹ́" into "isé", and everywhere else it makes no difference whether
an accent is part of its letter or follows it.

What it did: `0 results`, with the accent typed either way, and even with the document's own term pasted
from `terms`. That term ends in U+0065 U+0301, and the query's in U+00E9, so a translator can't see why.
- With `replace é = e` added at the end, published and reindexed, `search data ise` finds nothing either.
- With `replace ọ = o` and `ignore wọ́n`, "wọ́n" is ignored but "wón" isn't. See rule 11 in NOTES.md.

### Bug 2: `preview` and `publish` run out of memory on a Chinese store that's added in 0.2 GB
Input: 200,000 Chinese documents (233 MB), made as for the first review's bug 2, with no `replace` line.
The first rules are just `[zh]`. The draft adds the 20,000 `word` lines.

| Command | Peak memory | Held to 4 GB, by `ulimit -d 4000000` |
|-|-|-|
| `add` | 0.2 GB | works |
| `preview` | 9.8 GB | "The program ran out of memory", a stack trace, exit code 102 |
| `publish` | 5.3 GB | the same, and the store is unchanged |
| `reindex` of all 200,000, after that `publish` | 0.07 GB | not run |

Once that's done, one more line, an `ignore` of the commonest word, takes 6.1 GB to preview and 3.1 GB to
publish.

Right answer: the rules can be published on a machine that does the rest with ease. README.md says that
memory grows with the catalog and "with the text in a segment", and its worst figure is 1.2 GB. No segment
here has over 5 MB of text. But `publish` grows with the whole store: 0.7, 1.4, 2.7 and 5.3 GB for 25,000,
50,000, 100,000 and 200,000 documents.

### Bug 3: `reindex` takes minutes if the documents came in many small `add`s
Input: 200,000 English documents of 180 words, drawn from 20,000 with the nth word's weight 1/n. The first
rules are just `[en]`. Publish an `ignore` of the 500th word, which affects 6,721 documents, and `reindex`.

| How the same documents were added | `reindex` |
|-|-|
| One `add` | 8.6 s |
| 2,000 `add`s of 100 | 174 s |
| 2,000 `add`s, then `compact` (17 s) before the `publish` | 7.4 s |

Right answer: seconds. README.md gives 14 s for a reindex that affects ten times as many documents in a store
of this size. Nothing tells the user to compact first, and afterward is too late: the 174 s came after a
`compact` that followed the `publish`, and left 1,933 segments.

### Gaps, for the owner to decide
I tried each of these, and they could hurt a user.
- **A backup taken during a `reindex` can't be searched.** All ten `cp -r` copies that I made during one lacked a
  segment file, and for two of them `cp` reported success. README.md says to copy a store whole, but not to
  stop the writers first.
- **A zero-width space hides a word.** `benefits` doesn't find "bene", U+200B, "fits". The code means that,
  for Thai and Khmer, but NOTES.md says that invisible characters don't count.
- **A `word` list can hide Chinese text.** With `word 住房 住房补贴 申请`, neither `住房` nor `"申请住房"` finds
  "申请住房补贴". Nor do they find "申请住房" with a line end inside 住房, as in wrapped text.
- **A Turkish capital hides its word.** `işsizlik` doesn't find "İşsizlik", though README.md says that words are
  folded to lower case. `replace İ = i` mends it, and README.md could say so.
- **`compact` can leave a removed document's text on disk, and doesn't say so.** After `publish`, `remove` and
  `compact`, the text was still in its stale segment's file. That matters if it was removed for being private.
- **`preview` of Chinese is too long to read.** It prints each changed run of text whole, with all its terms
  before and after. For the one `ignore` line in bug 2, that was 707 MB.
- **More slips in a rule file pass in silence.** A `word` line with `、` between its words, in place of spaces,
  changes nothing. A `replace` that drops the combining accent U+0301 leaves "más" alone, however it's typed.
- **A rare word beside a common phrase doesn't speed it up.** With a word that no document has, the search
  took 6 s to find nothing, against 0.2 s with no quotes.
- **A right-to-left mark, which is ordinary in Hebrew and Arabic, prints as `�`** in titles and passages.
