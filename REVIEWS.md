# Reviews

## 2027-01-08, at 177332e

Two bugs, and some known gaps for the owner to decide.

### What I tried
These turned up nothing:
- 1,400 random histories of `add`, `remove`, `publish`, `reindex` and `compact`, against a separate model
  of README.md's rules. The terms and refused lines of 6,200 rule files agreed, and so did the results and
  scores of 18,000 searches with words and phrases.
- Two searchers and two writers at once, beside 248 rounds of `publish` and then a `reindex` or `compact`
  that was killed at a random moment. Each search found every document once, and no confirmed change was lost.
- Each of a store's files cut short, or with a byte changed, at every seventh byte. Every command that I
  ran on those reported damage or gave the right answer.
- Odd JSON, ids, titles, queries and limits, and piping `show` into `add` and `rules` into `publish`.

### Bug 1: a running writer destroys a store that's put in its folder's place
Input: a backup is restored whole, as README.md advises, while an `add` is running.

    doc() { echo "{\"id\":\"$1\",\"language\":\"en\",\"text\":\"rent\"}"; }
    sift init data examples/first.rules
    for id in a b c; do doc $id | sift add data -; done
    cp -r data backup
    sift remove data b c                      # the mistake that the backup is to undo
    (sleep 1; doc z) | sift add data - &
    sleep 0.4; mv data data.bad; mv backup data
    sift list data                            # a, b and c
    wait; sift list data; sift verify data

Right answer: the restored store keeps a, b and c. The `add` may fail, or put z in either store. It was
never asked to remove anything, and by rule 1 in NOTES.md every current document stays searchable.

What it did: `add` reported success, and the restored store now lists only a and z. The segment files of b
and c were deleted from it, so their text is in neither folder. `verify` says that all is well.

Two more ways to see it:
- Through a link. `live` points to store `old`, and `ln -sfn new live` switches it to another store during
  `sift add live -`. The `add` succeeds. Then `new` lists `old`'s documents, none of its own, and `search`
  exits with 4. Two of its three segment files were overwritten or deleted.
- With no slow input. Copy a store of 20,000 documents, publish rules that affect most of them, start
  `reindex`, and after a second move the copy into place. In two tries of three, `search` and `verify` on
  the restored store then failed with `"m/rules/2": no such file or folder`.

### Bug 2: with a Chinese `replace` table, a phrase search takes minutes
Input: a `[zh]` table with 20,000 `word` lines and 3,000 one-letter `replace` lines, as for traditional to
simplified. README.md's "Size" has a table with that many. The store has 200,000 documents (237 MB), each of
12 sentences of 15 two-letter words, drawn from the list with the nth word's weight 1/n. No text has a letter
that's replaced, so the answers are the same without those lines.

| Command | Without the `replace` lines | With them |
|-|-|-|
| `search`, the 10th and 13th commonest words, unquoted | 0.12 s | 0.16 s |
| `search`, the same as a phrase (2,553 results) | 2.8 s | 128 s |
| `search`, the two commonest words as a phrase | 4.6 s | 199 s |
| `add` of all the documents | 19 s | 230 s |
| `publish` that only adds `[en]` and `ignore the` | 6.7 s | 149 s |

Other checks ran during part of the last column. On an idle machine, a similar store of 20,000 documents took
23 s for a phrase against 0.8 s, and 24 s to publish against 1.1 s.

Right answer: seconds, as without those lines. README.md gives 5 s for its slowest phrase in a store of this
size, and 0.06 s for a search with such a table. Other writers wait for the whole `add` or `publish`.

### Known gaps, for the owner to decide
README.md or NOTES.md names each of these. I tried them, and they could hurt a user.
- **A store whose latest rules an earlier build saved doesn't answer as a fresh one, and doesn't say so.**
  After `reindex`, the store in test/saved/accents says "nothing left to do", and `search inscripción` finds
  nothing. A fresh store with the same rule file and documents finds `escuela`. Rules 5 and 7 in NOTES.md pull
  apart here. Publishing the file again is the documented cure. Should `status` suggest it?
- **An older catalog makes the next writer delete the newer documents.** Add x, copy `catalog`, add y, and put
  the copy back. `verify` passes, and even a refused `remove data nosuch` then deletes y's segment file.
- **A segment file from another store can give wrong guidance.** With "rent 900" copied over a segment that had
  "rent 500" under the same id, `show` prints 900 and `verify` passes.
- **A correction under a look-alike id leaves the old guidance in the results.** `café` with its accent typed
  each way, and with a zero-width space, made three documents that are listed alike.
- **A slip in a rule file can be accepted in silence.** `ending ies=y` and `ignore e-mail` do nothing, and
  `ignore the ＃ common` drops "common" from searches.
- **Punctuation after a closing quote keeps the phrase open.** `"child support".` is refused, but
  `"child support", "housing"` is silently one phrase of three words. And `"child support"` finds
  "each child. Support is".
- **An `add` whose input stalls holds up every other writer,** with no message, even an urgent `remove`.

One more that isn't named, and loses nothing: a copy that drops empty folders, as git does, has no `queue/`.
It can be searched, but a change fails with exit code 3 until that folder is made again.
