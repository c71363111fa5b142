# Ghazal Refrain Writer

Adds poems to an Urdu poetry archive. It finds each ghazal's refrain (radif), despite spacing and the spelling variants that you list, and stores each way of writing it once. The archive's old Python reader expands every file to exactly the text that you supplied.

## Running it

Building needs Python 3.11 and a C compiler. Keep the program beside the folder main.foreign that's built with it.

    $ stet build
    $ tmp/main tmp/archive samples/*.txt --variants samples/spellings.list
    dil-e-nadan: refrain in 4 lines: کیا ہے
    hasti: refrain in 3 lines: ki si hai
    naghma: no refrain
    indexed 3 poems, 2 with a refrain

- **A poem** is a UTF-8 file, in Urdu, Devanagari or Roman script, with two lines for each couplet. Blank lines between couplets are optional, but a title needs one after it, as does a poet's name under it. NAME.txt is stored as NAME.ghazal.json. A different text with that name is refused, unless you pass `--replace`.
- **A poem that you supply again** is left byte for byte if any word would drop out of its stored refrain, in any line. The run prints `NAME: kept the stored refrain in N lines: REFRAIN`, which is no failure. Otherwise whatever is found now is stored, unless the file has added fields. With `--replace`, it always is, unless you've corrected the poem. The old writer's files don't say who chose their refrain, so one that was entered there can still be lengthened, or found in more lines.
- **A field that you add** to a stored file, such as `"poet"` at the top or `"note"` in a line, makes a run leave that file byte for byte, unless it corrects that poem. If you supply the poem again, the run prints `NAME: kept the stored file, which has added fields`, which is no failure, and indexes it as it's stored. `--replace` stores it afresh, without those fields, unless it's the text of a corrected poem.
- **The variants** are lines such as `hai = hay = he`. A spelling may have several words, and `#` starts a comment. Such a phrase also counts as listed with its words' own variants, so with `kyun kar = kaise` and `kyun = kyon`, `kyon kar` matches `kaise`. Limits says how far that goes.
- **The index,** refrain-index.csv, lists the poems by refrain and written rhyme ending, as in `ki si hai,ab,hasti`. Refrains that differ only in spaces or hyphens are shown in the form that most of their poems have. Each run but a review rebuilds it from the whole folder, including the old writer's files, so pass the same variants each time. With no poems, that's all that a run does.
- **The exit code** is 1 if some poem couldn't be stored, corrected, refreshed, reviewed or indexed, though the others were, and 2 if the run couldn't start. That includes giving `--variants`, `--correct` or `--refrain` twice: the run names the option, and writes nothing.

The old module, legacy/ghazal_store.py, describes the file format. It expands a poem, or stores one with a refrain that you type:

    $ python3 legacy/ghazal_store.py expand tmp/archive/hasti.ghazal.json
    $ python3 legacy/ghazal_store.py store samples/hasti.txt "ki si hai" "ki  si hay"

NOTES.md says exactly what counts as a refrain.

## Reviewing and correcting

This poem's title has no blank line after it, so its refrain is missed. A review shows that, and a correction mends it for good:

    $ tmp/main tmp/archive samples/doubtful/umeed.txt --variants samples/spellings.list
    umeed: no refrain
    indexed 4 poems, 2 with a refrain
    $ tmp/main tmp/archive --review --variants samples/spellings.list
    umeed: no refrain, but 3 of 5 lines end in: aati
    reviewed 4 poems, 1 in doubt
    $ tmp/main tmp/archive --correct umeed --refrain "nahin aati" --variants samples/spellings.list
    umeed: corrected, refrain in 3 lines: nahin aati
    indexed 4 poems, 3 with a refrain
    $ tmp/main tmp/archive samples/doubtful/umeed.txt --replace --variants samples/spellings.list
    umeed: kept the correction
    indexed 4 poems, 3 with a refrain

- **`--review`** writes nothing, and needs an archive that exists. It prints these doubts in order of name, about the poems that you haven't corrected:
  - `no refrain, but 4 of 7 lines end in: hai`, which counts the lines that have a word
  - `before the refrain, 3 of 5 lines have: kya`, which counts the shortened lines, and may mean that the refrain is too short
  - `line 8 departs: TEXT`, for each couplet whose second line is in full though the poem has a refrain

  The first two name the commonest word, if it's in at least two of those lines and more than a third. Words that differ only in listed variants or optional marks count as one. A tie goes to the first, and it's shown as first written.
- **`--correct NAME --refrain WORDS`** shortens each line that ends in WORDS, as whole words with a word before them. It needs no rhyme, and one line is enough. But if WORDS close at least two couplets, and more than half, a couplet whose second line lacks them stays in full. With **`--no-refrain`** instead, every line goes in full. You can correct a poem again, or confirm what it has. The file gains `"corrected": true`, and keeps your added fields.
- **A correction is refused,** and the file left as it is, if the poem is absent or damaged, if no line ends in WORDS, or if an added field can't be kept, as in a line that would now be in full.
- **A corrected poem that you supply again** is left byte for byte, even with `--replace`. A different text with `--replace` is stored afresh, uncorrected.

`--review` and `--correct` take `--variants`, but no poems, no `--replace` and not each other.

## Refreshing

After you list a new spelling, a refresh applies it to the stored poems, without their source files. These were stored before `hay` and `ھے` were listed:

    $ tmp/main tmp/early samples/*.txt
    dil-e-nadan: refrain in 3 lines: کیا ہے
    hasti: no refrain
    naghma: no refrain
    indexed 3 poems, 1 with a refrain
    $ tmp/main tmp/early --refresh --variants samples/spellings.list
    dil-e-nadan: refrain in 4 lines: کیا ہے
    hasti: refrain in 3 lines: ki si hai
    refreshed 3 poems, 2 changed
    indexed 3 poems, 2 with a refrain

- **`--refresh`** finds each poem's refrain afresh from its stored text, in order of name, and prints those that change. That includes the old writer's files. If the same words of the same lines would be shortened, the file is left byte for byte.
- **It also leaves** a poem that you've corrected, a file with added fields, and one in which any word would drop out of the stored refrain. They count as unchanged. If one of the last two would otherwise have changed, standard error says why it was kept. Use `--correct` to change it.
- **A damaged file** is reported, left as it is and not counted.

`--refresh` needs an archive that exists. It takes `--variants`, but no poems and no other option.

## Limits

A refrain is judged from the writing alone, and storing a poem gives no warning of these mistakes. A review shows many of them, but can't doubt a rhyme word that closes every couplet after different words.
- **A rhyme word that's used again can be taken for a refrain.** Couplets in `mera dil` and `tera dil` get the refrain `dil`, unless the poem's other rhymes show that it's only a rhyme. An opening couplet in `manzil` and `mehfil` always does, but one in `sangdil` and `mehfil` may not.
- **A refrain that's typed onto its rhyme word can be found too short.** If about half the couplets are typed like `dawakya hai`, the poem gets the refrain `hai`, and not `kya hai`.
- **Some layouts can lose a poem its refrain, or give it a wrong one:**
  - lines that end in a lone CR or U+2028, which are read as one line
  - a title and a poet's name with no blank line between them, which are read as the opening couplet
  - a title with no blank line after it
  - a missing line, if the poem is double-spaced or has no blank lines between its couplets
  - a double-spaced poem whose title is taken for its first line, or the other way round

The poem's text is exact all the same. To mend a wrong refrain, use `--correct`.

**Variants go into a listed phrase for one step only.** With the lines `kyun kar = kaise`, `kyun = kyon` and `kaise ho = kaiso`, that step adds `kyon kar` to the first and `kyun kar ho` to the third. `kyon kar ho` would take two steps to match `kaiso`, so list it on the third line yourself.

**A very long review holds up other runs** until its output has been read. So save it to a file before you make corrections from it. If you pipe it into them, each can wait for the other forever.

## What you can rely on

**Proved,** with where each proof stops

The rules about a poem's lines are proved for its stored form, just before this program writes it as JSON. They don't cover a file that's left as it is, such as one from the old writer. Some steps around them are only tested: pairing the lines into couplets, reading your variants and working out which spellings they link, passing them on when a poem is supplied or corrected, and writing the same shortened lines into the file.

- **The text.** Each line of a poem's stored form expands to exactly the line that was supplied, and none is added or lost. No spelling of a refrain is stored twice. The saved file's text is checked on every run.
- **Whole words.** A refrain never starts or ends inside a word. It has a word before it, and no letter after it. A verse number, as in `hai(1)`, isn't part of a word. Which characters are letters or digits, and which end a word, is only tested.
- **One refrain.** When a refrain is found for you, every shortened line ends in the same phrase, apart from spacing and your variants, and has the written rhyme before it if the poem has one. Each couplet's second line that ends that way is shortened, and so is its first line if that does too. Every other line is kept in full.
- **No refrain without a sign.** A refrain that's found for you either follows a written rhyme in most couplets, or is in both lines of the opening one. If none is found, none is stored. Which phrase wins, that one is found when it should be, and the other rules in NOTES.md against mistaking a rhyme for a refrain are only tested.
- **The opening couplet's rhyme.** If the opening couplet ends in two different words, and neither line ends in the letters of a newly found refrain, that refrain never rhymes with both, as `dil` does with `manzil` and `mehfil`. That goes for each spelling that's stored. Which words count as different is only tested.
- **A written rhyme,** in the three rules above, means that the words end in the same letter, with the same marks attached to it, apart from optional marks. A Devanagari vowel counts as its sign. Which marks are optional, which are attached like the dot in ज़, and which vowel has which sign are only tested.
- **A correction** shortens just the lines that end in your words, apart from spacing and your variants, and keeps in full a couplet that departs from most. With `--no-refrain`, it shortens none. The proofs of the text and of whole words cover it too. Refusing words that no line ends in is only tested.
- **A review** saves no file and makes no folder. That taking its turn with other runs makes no file either is only tested.
- **A refresh** makes no folder. A poem that it saves is made from that file's own text, with this run's variants, so the rules above for a refrain that's found for you cover it too.
- **What's saved.** A poem is only saved if you supply it, name it in `--correct` or pass `--refresh`. One that you supply goes under its own file's name, which no other file in the run has. Nothing else is saved but the index, and the program removes no file. Turning a file's name into a poem's name, and that into a path, is only tested, as is that no save follows a link to another poem.
- **The index** has one row for each poem's file in the folder. A poem is only left out if its own file failed to load. That a run rebuilds it is only tested, as are the refrain and the rhyme ending in a row, the order of the rows, and writing them as CSV.

**Checked on every run,** with a proof that the check can't be skipped
- The old reader has expanded a file's exact bytes to the supplied text before it's saved. For a correction or a refresh, that's the text that it gave for the file being saved over.
- Even with `--replace`, a supplied poem isn't saved over a file in which a correction of that text was found, or over one that the disk failed to read. Finding the mark and comparing the text are only tested. No correction is found in a file that's too damaged to read, as with a stray comma or UTF-16, so `--replace` overwrites that without warning.
- A newly found refrain closes at least two couplets, and more than half of them.
- Without `--replace`, the file that a supplied poem is about to be saved over is read first. The save only goes ahead if it was missing, or if it has the same text, no added field was found in it, and every letter of its refrain is still refrain in the new form. That comparison is proved too, and only keeps the stored poem if some of its refrain would go. Reading the options and the stored JSON is only tested, and that includes finding added fields. Another program that writes the file between that read and the save isn't noticed.
- A refresh only saves over a file in which no correction and no added field was found, and only if the new refrain keeps every letter of the stored one and adds to it. Finding the mark and the fields is only tested.

**Only tested**
- Which refrain is found, and that a poem without one gets none. These are judged from the writing alone. The search is compared with a plain one on generated poems.
- Which spellings your variants link. Generated lists are compared with a plain model that writes out each phrase with every variant of its words.
- That a good poem is accepted and indexed, that a damaged file is reported, and the exit codes.
- Which doubts a review prints. They're compared with a plain reading of the rules on generated poems.
- That a correction writes the mark, and keeps each added field or is refused. This is tested with drawn names, values and places.
- That a refresh reaches every poem, changes just those whose refrain gains a word and loses none, and changes nothing the second time. This is compared with storing generated poems afresh.
- That punctuation or a verse number may move out of a stored refrain.
- The Python module.
- Two runs at once take turns, and a crash leaves each poem old or new. The index may then be behind until the next run.
