# Ghazal Refrain Writer

Adds poems to an Urdu poetry archive. It finds each ghazal's refrain (radif), despite spacing and the spelling variants that you list, and stores each way of writing it once. The archive's old Python reader expands every file to exactly the text that you supplied.

## Running it

Building needs Python 3.11 and a C compiler. Keep the program beside the folder main.foreign that's built with it.

    $ stet build
    $ tmp/main tmp/archive samples/*.txt --variants samples/spellings.list
    dil-e-nadan: refrain in 4 lines: کیا ہے
    hasti: refrain in 3 lines: ki si hai
    naghma: no refrain
    indexed 3 poems, 2 with a refrain

- **A poem** is a UTF-8 file, in Urdu, Devanagari or Roman script, with two lines for each couplet. Blank lines between couplets are optional, but a title needs one after it. NAME.txt is stored as NAME.ghazal.json. A different text with that name is refused, unless you pass `--replace`.
- **A poem that you supply again** is left byte for byte if any word would drop out of its stored refrain, in any line. The run prints `NAME: kept the stored refrain in N lines: REFRAIN`, which is no failure. Otherwise, or with `--replace`, whatever is found now is stored. A stored poem doesn't say who chose its refrain, so a hand-entered one can still be lengthened, or found in more lines.
- **The variants** are lines such as `hai = hay = he`. A spelling may have several words, and `#` starts a comment.
- **The index,** refrain-index.csv, lists the poems by refrain and written rhyme ending, as in `ki si hai,ab,hasti`. Each run rebuilds it from the whole folder, including the old writer's files, so pass the same variants each time. With no poems, that's all that a run does.
- **The exit code** is 1 if some poem couldn't be stored or indexed, though the others were, and 2 if the run couldn't start.

The old module, legacy/ghazal_store.py, describes the file format. It expands a poem, or stores one with a refrain that you type:

    $ python3 legacy/ghazal_store.py expand tmp/archive/hasti.ghazal.json
    $ python3 legacy/ghazal_store.py store samples/hasti.txt "ki si hai" "ki  si hay"

NOTES.md says exactly what counts as a refrain.

## What you can rely on

**Proved**
- Each line of a poem's stored form expands to exactly the line that was supplied, and none is added or lost.
- No spelling of a refrain is stored twice in a poem.
- A refrain is only cut from the couplets in which it was found, from the start of a word to the end of the line's last word. Finding those couplets, and splitting a line into words, are only tested.

**Checked on every run,** with a proof that the check can't be skipped
- The old reader has expanded a file's exact bytes to the supplied text before it's saved.
- A newly found refrain is in at least two couplets, and in more than half of them.
- Without `--replace`, the archive is first asked whether it has another text by that name. If it has the same text, the two refrains are compared, and the poem is only saved if no word was found to drop out.

**Only tested**
- Which refrain is found, that a poem without one gets none, and which couplets depart from the pattern. These are judged from the writing alone.
- Reading the poem that's already stored, telling which words would drop out of its refrain, and storing it again if none would.
- The variants, the index and the Python module.
- Two runs at once take turns, and a crash leaves each poem old or new. The index may then be behind until the next run.
