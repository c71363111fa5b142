# Notes

## Rules that must always hold
1. My poem expands to exactly the text that I supplied, with its own spellings and spacing, even after a correction or a refresh. No poem's file is saved until the old reader has expanded it to that text.
2. A refrain is made of whole words, in every line that it's taken from.
3. Unless I give it in a correction, a poem that has no refrain is never given one, and a word that the opening couplet shows to be only a rhyme is never newly stored as one.
4. A couplet that departs from the pattern is kept in full, unless that would break rule 7. In a correction, the pattern is just my words, and only if they close at least two couplets and more than half.
5. Each way of writing the refrain is stored once.
6. A poem in the archive is never lost, unless I ask for it to be replaced.
7. Unless I pass `--replace` or correct that poem, no run takes a word out of a stored refrain, in any line, even if other lines would gain one.
8. Unless I pass `--replace`, no run removes or changes a field that I added to a stored file.
9. My correction stays until I correct that poem again, or replace it with a different text.
10. A review writes nothing.
11. A second refresh with the same variants changes nothing.

## Other rules

### Couplets
- A line with no letters ends a stanza, unless the whole poem is double-spaced. Each stanza is paired from its top, and a line that's left over is kept in full.
- If a double-spaced poem has an odd number of lines, the first is a title, unless more couplets end in one letter with it than without. If the number is even, it's only a title if every couplet then ends in one letter, and that's more than did before.

### Words and variants
- A word ends at any whitespace, or at sentence punctuation such as ، or ؟. A hyphen, an apostrophe, a Roman full stop or a zero-width character doesn't end one, so a refrain that's joined to its rhyme word stays in full. A digit that touches a word's letters, as in `hai2`, is part of the word, unless it's raised, as in `hai²`.
- Spaces, hyphens, zero-width characters, tatweel, punctuation around words, verse numbers and Unicode composition don't affect a match, in a refrain or in a review. Storing a poem again may move those that are around its refrain's words out of the refrain. Case and Arabic forms of Urdu letters do affect a match, so list those as variants.
- Urdu's optional marks are all but madda and hamza. They affect a match within a refrain, but not a rhyme. Two words that differ only in those marks, listed variants or both count as one word before a refrain, at the ends of the opening couplet's lines and in a review, whether or not the list has the marks.
- Variants apply to whole words. One that's joined to another word of the refrain only matches if those words are apart in the opening line or some couplet's second line, or for a correction, as I type them. With `kya = kia`, `--refrain "kya hai"` matches `kiahai`, but `--refrain kyahai` doesn't match `kia hai`.
- A listed phrase may have variants in the places of any of its words, singly or several together, wherever variants apply. So with `kyun kar = kaise` and `kyun = kyon`, `kyon kar` matches `kaise`. Lines of the list that share a spelling, even such a mix, are merged.

### Rhyme
- Words rhyme in writing if they end in the same letter. Variants don't apply to this.
- A nukta, halant, accent, madda or hamza is part of the letter that it's typed after, so ज़ rhymes with neither फ़ nor ज. Devanagari's vowel signs, nasal signs and visarga are letters of their own, and so is ء.
- Each of आ इ ई उ ऊ ऋ ए ऐ ओ औ is the same letter as its own sign, for rhyme only. That includes finding a double-spaced poem's title, but not matching a refrain or telling two words apart.

### Finding a refrain
- A refrain is only found if it closes at least two couplets, and more than half of them, with a sign that it isn't chance. Either both lines of the opening couplet have it after different words, or a written rhyme comes before it in most couplets.
- If only the rhyme shows it, it must follow more different words than the poem has line endings that rhyme with it, counting itself. Otherwise it's taken for a rhyme word that's used again. Two spellings of one word count as two of those endings, even if they differ only in listed variants or optional marks.
- A phrase is only a rhyme, however many couplets it closes, if the opening couplet's lines end in two different words that both rhyme with its last word, and neither line ends in it, in any listed spelling, even typed onto the word before. If the poem spells the phrase in several ways, it's enough that one of those rhymes.
- Of several possible refrains, the one that follows the most different words wins. A tie goes to the one in both lines of the opening couplet, then to one with a written rhyme, then to the one that closes more couplets, then to the longer in bytes, and last to the one that's met first.
- The pattern is the refrain with the written rhyme before it, or the refrain alone if the poem has no written rhyme. So a couplet departs if it rhymes for the ear alone, as ہ does among words in ا. A couplet's first line is only shortened if both of its lines follow the pattern.
- A refrain is reported in its most used spelling. A tie goes to the first in the file's list, which for the old writer is the order they were typed in. A file in which no line uses a spelling has no refrain.

### The index
- The index shows a poem's most used refrain in the first listed spelling, without tatweel or invisible characters, and groups refrains that then differ only in spaces or hyphens. A group is shown in the form that most of its poems would have alone. A tie goes to the tied form whose poem is first by name, in Unicode's order.
- The index matches less loosely than a poem does. With `kya = kia`, a poem that mostly writes `kiahai` is only listed under `kya hai` if `kya hai = kiahai` is listed too.
- The rhyme ending is the longest run of whole letters that the rhyming words share, or empty if most don't rhyme. Where they write a Devanagari vowel both ways, it has the sign. Those words come before the refrain in the couplets' second lines and the opening line, or in any line if a hand-entered refrain doesn't close most couplets. With no refrain, they're the couplets' last words.
- Urdu comes first, letter by letter in the order of its alphabet, whatever its spacing, optional marks or Arabic forms. Other scripts follow in Unicode's order, so capitals come before small letters. Poems with no refrain come last.
- A cell that a spreadsheet would run as a formula, such as the name `-a`, has a `'` before it.

### Supplying a poem again, and refreshing
- A file that's kept is left byte for byte and indexed as it is, which is no failure. An added field may be at its top or in a line.
- The old writer's files don't say who chose their refrain, so either kind of run can lengthen one that was entered there, or find it in more lines.
- A refresh goes in order of name, and prints the poems that change. It leaves a file in which the same words of the same lines would be shortened. One that it has to keep counts as unchanged. Unless that one is corrected, the reason goes to standard error each time that it would otherwise have changed.

### Reviews and corrections
- A review goes in order of name. A couplet departs there if its second line is in full though the poem has a refrain.
- For a poem with no refrain, a review names the commonest last word of the lines that have a word. Otherwise it names the commonest word before the refrain, counting every shortened line, even one with no word there. The word has to be in at least two of those lines and more than a third. A tie goes to the first, and it's shown as first written.
- A correction needs no rhyme, and one line is enough. A line that's in no couplet, such as a title, is shortened like any other. I can correct a poem to what it already has.
- A correction is refused, and the file left as it is, if the poem is absent or damaged, if no line ends in my words, or if an added field can't be kept, as in a line that would now be in full.
- Both count the lines of the poem's text, even if a hand-edited file has several of them in one stored line. A field that was added to such a stored line can't be kept, since it belongs to no one line.
- A correction lays the file out afresh, with the mark `"corrected": true` first. Added fields keep their order, and are copied just as they're written. A different text that replaces the poem is uncorrected.
- `"corrected"` is an added field if it's in a line, or has any value but `true`. At the top of the file, such a field can't be kept beside the mark, so a correction is refused.

### Runs and files
- `--review`, `--correct` and `--refresh` take `--variants`, but no poems, no `--replace` and not each other. A run with none of them and no poems just rebuilds the index.
- A run is refused before anything is written if two of its poems have the same name, or if `--variants`, `--correct` or `--refrain` is given twice, which it then names. A flag that's given twice, such as `--replace`, counts once.
- A review and a refresh need an archive that exists. A correction in a missing one makes the folder and its index, and refuses the poem as absent.
- A file in the archive is damaged if either this program or the old reader can't read it. That includes one that isn't JSON, as with `NaN` in an added field, and one that repeats a field of the format. It's reported, left out of the index and of a review's or a refresh's count, and only overwritten with `--replace`. A refresh also reports a poem that it fails to read or save, and doesn't count it.
- Even `--replace` doesn't overwrite a file that the disk fails to read, since it may hold a correction. Nor does it overwrite a damaged correction from which either reader still gets the text that I supply, as when an editor has added a byte-order mark.
- No file in the archive is saved through a symbolic link, and none is read through one that leads out of the folder. The folder itself may be a link.
