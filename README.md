# Ghazal Refrain Writer

This program adds poems to an archive of Urdu poetry. It finds each poem's refrain, stores each way of writing it once, and indexes the archive by refrain and rhyme. It never alters a poet's wording, so the archive's old Python reader gives back exactly the text that you supplied.

A ghazal is a poem made of **couplets,** which are pairs of lines. Often each couplet ends in the same words, the **refrain** (radif). Just before them comes a word that changes each time but keeps the **rhyme** (qafiya). The opening couplet usually has them in both its lines. In this one by Mir, the refrain is `ki si hai`, and *habab*, *sarab* and *gulab* rhyme:

    hasti apni habab ki si hai
    ye numaish sarab ki si hai

    nazuki us ke lab ki kya kahiye
    pankhuri ik gulab ki si hai

## Storing poems

You need Stet, Python 3.11 and a C compiler to build the program. Keep it beside the folder main.foreign that's built with it. This stores the sample poems in a new archive, tmp/archive:

    $ stet build
    $ tmp/main tmp/archive samples/*.txt --variants samples/spellings.list
    dil-e-nadan: refrain in 4 lines: کیا ہے
    hasti: refrain in 3 lines: ki si hai
    naghma: no refrain
    indexed 3 poems, 2 with a refrain

Each poem is a UTF-8 file in Urdu, Devanagari or Roman script. Blank lines between its couplets are optional, but a title needs one after it, as does a poet's name under it. NAME.txt is stored as NAME.ghazal.json. There, a line that follows the poem's pattern of rhyme and refrain is shortened, and a couplet that departs from it is kept in full.

The optional list of **variants** names spellings that count as the same, in lines such as `hai = hay = he`. A spelling may have several words, and `#` starts a comment.

The **index,** refrain-index.csv, has a row for each poem, such as `ki si hai,ab,hasti`. Every run but a review rebuilds it from the whole archive, so pass the same variants each time.

The old module, legacy/ghazal_store.py, describes the file format. It can expand a poem, or store one with a refrain that you type:

    $ python3 legacy/ghazal_store.py expand tmp/archive/hasti.ghazal.json
    $ python3 legacy/ghazal_store.py store samples/hasti.txt "ki si hai" "ki  si hay"

## Storing a poem again

If you supply a poem again, the run stores whatever it finds now. But it keeps the stored file, and says so, if a word would drop out of the refrain, or if you've added a field of your own, such as `"poet"`. It refuses a different text with the same name. Pass `--replace` to store the poem afresh in any of these cases.

## Reviewing and correcting

`--review` prints doubts about the stored refrains, and writes nothing. `--correct` sets one poem's refrain to the words that you give, or to none with `--no-refrain`. This poem's refrain is missed because its title has no blank line after it:

    $ tmp/main tmp/archive samples/doubtful/umeed.txt --variants samples/spellings.list
    umeed: no refrain
    indexed 4 poems, 2 with a refrain
    $ tmp/main tmp/archive --review --variants samples/spellings.list
    umeed: no refrain, but 3 of 5 lines end in: aati
    reviewed 4 poems, 1 in doubt
    $ tmp/main tmp/archive --correct umeed --refrain "nahin aati" --variants samples/spellings.list
    umeed: corrected, refrain in 3 lines: nahin aati
    indexed 4 poems, 3 with a refrain
    $ tmp/main tmp/archive samples/doubtful/umeed.txt --replace --variants samples/spellings.list
    umeed: kept the correction
    indexed 4 poems, 3 with a refrain

A review also shows each couplet that departs, and a word that often comes just before the refrain, which may mean that the refrain is too short. It has no doubts about a poem that you've corrected. A correction keeps your added fields, and lasts until you correct the poem again or replace it with a different text.

## Refreshing

After you list a new spelling, `--refresh` applies it to the stored poems, without their source files. These are first stored without the list that has `hay` and `ھے`:

    $ tmp/main tmp/early samples/*.txt
    dil-e-nadan: refrain in 3 lines: کیا ہے
    hasti: no refrain
    naghma: no refrain
    indexed 3 poems, 1 with a refrain
    $ tmp/main tmp/early --refresh --variants samples/spellings.list
    dil-e-nadan: refrain in 4 lines: کیا ہے
    hasti: refrain in 3 lines: ki si hai
    refreshed 3 poems, 2 changed
    indexed 3 poems, 2 with a refrain

A refresh leaves a poem that you've corrected, that has added fields, or whose refrain would lose a word. Use `--correct` to change one of those.

## Exit codes

A run exits with 1 if some poem couldn't be stored, corrected, refreshed, reviewed or indexed, though the others were. It exits with 2 if it couldn't start.

## Limits

A refrain is judged from the writing alone, and storing a poem gives no warning of these mistakes. A review shows many of them, but can't doubt a rhyme word that closes every couplet after different words.
- **A rhyme word that's used again can be taken for a refrain.** Couplets in `mera dil` and `tera dil` get the refrain `dil`, unless the poem's other rhymes show that it's only a rhyme. An opening couplet in `manzil` and `mehfil` always does, but one in `sangdil` and `mehfil` may not.
- **A refrain that's typed onto its rhyme word can be found too short.** If about half the couplets are typed like `dawakya hai`, the poem gets the refrain `hai`, and not `kya hai`.
- **Some layouts can lose a poem its refrain, or give it a wrong one:**
  - lines that end in a lone CR or U+2028, which are read as one line
  - a title and a poet's name with no blank line between them, which are read as the opening couplet
  - a title with no blank line after it
  - a missing line, if the poem is double-spaced or has no blank lines between its couplets
  - a double-spaced poem whose title is taken for its first line, or the other way round

The poem's text is exact all the same. To mend a wrong refrain, use `--correct`.

**Variants go into a listed phrase for one step only.** With the lines `kyun kar = kaise`, `kyun = kyon` and `kaise ho = kaiso`, that step adds `kyon kar` to the first and `kyun kar ho` to the third. `kyon kar ho` would take two steps to match `kaiso`, so list it on the third line yourself.

**A very long review holds up other runs** until its output has been read. So save it to a file before you make corrections from it. If you pipe it into them, each can wait for the other forever.

## What you can rely on

### Proved

The first five are proved of a poem's stored form, just before this program writes it as JSON. They don't cover a file that's left as it is, such as one from the old writer. A written rhyme means that the words end in the same letter, as NOTES.md defines that.

- Each line expands to exactly the line that you supplied, and none is added or lost. No spelling of a refrain is stored twice.
- A refrain never starts or ends inside a word. It has a word before it, and no letter after it.
- When a refrain is found for you, just the lines that follow the pattern are shortened. They end in one phrase, apart from spacing and your variants, with the written rhyme before it if the poem has one. A couplet's first line is only shortened if its second is.
- Such a refrain follows a written rhyme in most couplets, or is in both lines of the opening one. If that couplet's lines end in two different words, and neither ends in the refrain's letters, the refrain never rhymes with both, as `dil` does with `manzil` and `mehfil`.
- A correction shortens just the lines that end in your words, apart from spacing and your variants, and keeps in full a couplet that departs from most. With `--no-refrain`, it shortens none.
- A poem is only saved if you supply it, name it in `--correct` or pass `--refresh`. One that you supply goes under its own name, and one that's refreshed is made from its own file's text. Nothing else is saved but the index, and no file is removed.
- A review saves no file, and neither a review nor a refresh makes a folder.
- An index that's saved has one row for each poem's file, unless that file failed to load.

### Checked on every run

It's proved that these checks can't be skipped.

- The old reader expands a file's exact bytes to the poem's text before the file is saved.
- A newly found refrain closes at least two couplets, and more than half of them.
- A refresh, or a poem that's supplied without `--replace`, only saves over a file that has the same text, in which no added field or correction was found, and whose refrain loses no letter. A refresh also has to add to the refrain.
- Even `--replace` doesn't save over a file in which a correction of that text was found, or one that the disk failed to read.

These checks don't notice another program that writes the file just before the save. Nor do they find a correction in a file that's too damaged to read, as with a stray comma or UTF-16, so `--replace` overwrites that without warning.

### Only tested

Everything else is only tested. That includes some steps that the proofs and checks take as given:

- The proofs don't say which characters are letters, digits or marks, which end a word, which Devanagari vowel has which sign, which words count as different, or how lines pair into couplets.
- They don't cover reading your options and variants, working out which spellings those link, or passing them on when a poem is supplied or corrected.
- They don't cover reading and writing the JSON, finding added fields and corrections, or comparing a correction's text with the one that you supply.
- They don't cover turning a file's name into a path, or show that no save follows a link and that taking turns with other runs makes no file.

It also includes these results:

- Generated inputs are compared with a plain model for which refrain is found, if any, which spellings are linked, which doubts a review prints and which poems a refresh changes.
- Other tests cover the order and contents of the index, that a good poem is accepted, that a correction keeps your added fields or is refused, the messages, the exit codes and the Python module.
- Simulations show that two runs at once take turns, and that a crash leaves each poem old or new. The index may then be behind until the next run.

## Changing the program

NOTES.md has the exact rules. The tests of whole runs are in src/runs/, with a file for each kind of run, and the poems and helpers that tests share are in src/testing/.
