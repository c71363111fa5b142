# Notes

## Rules that must always hold
1. My poem expands to exactly the text that I supplied, with its own spellings and spacing.
2. A refrain is made of whole words, in every line that it's taken from.
3. A poem that has no refrain is never given one, unless I give it one in a correction.
4. A couplet that departs from the pattern is kept in full, unless that would break rule 8. In a correction, the pattern is just my words, and only if they close at least two couplets and more than half.
5. Each way of writing the refrain is stored once.
6. No poem is saved until the old reader has expanded its file to the supplied text.
7. A poem in the archive is never lost, unless I ask for it to be replaced.
8. Unless I pass `--replace` or correct that poem, no run takes a word out of a stored refrain, in any line.
9. A word that the opening couplet shows to be only a rhyme is never newly stored as a refrain, unless I give it in a correction.
10. Unless I pass `--replace`, no run removes or changes a field that I added to a stored file.
11. My correction stays until I correct that poem again, or replace it with a different text.
12. A correction never changes a poem's text, and the old reader checks it before it's saved.
13. A review writes nothing.
14. A refresh never changes a poem's text, and the old reader checks each file before it's saved.
15. A second refresh with the same variants changes nothing.

## Other rules
- A refrain is only found if it closes at least two couplets, and more than half of them.
- Except in a correction, a couplet that has the refrain but not the written rhyme departs from the pattern. That includes a rhyme for the ear alone, such as ہ among words in ا.
- A refrain needs a word before it in each line. One that's found also needs a sign that it isn't chance. Either both lines of the opening couplet have it after different words, or a written rhyme comes before it in most couplets.
- If only the rhyme shows it, it must follow more different words than the poem has line endings that rhyme with it, counting itself. Otherwise it's taken for a rhyme word that's used again. Those endings count as different even if they differ only in listed variants or optional marks.
- A phrase is only a rhyme, however many couplets it closes, if the opening couplet's lines end in two different words that both rhyme with its last word, and neither line ends in it, in any listed spelling, even typed onto the word before. If the poem spells the phrase in several ways, it's enough that one of those rhymes.
- Two words that differ only in listed variants, optional marks or both count as one word before a refrain, and when the opening couplet's last words are compared with each other. It doesn't matter whether the list has the marks. Within a refrain, marks affect a match.
- Of several possible refrains, the one that follows the most different words wins. A tie goes to the one in both lines of the opening couplet, then to one with a written rhyme, then to the one that closes more couplets, then to the longer in bytes, and last to the one that's met first.
- Words rhyme in writing if they end in the same letter, ignoring Urdu's optional marks, which are all but madda and hamza. Variants don't apply to this. If a poem has no written rhyme, the refrain alone is its pattern.
- A nukta, halant, accent, madda or hamza is part of the letter that it's typed after, so ज़ rhymes with neither फ़ nor ज. Devanagari's vowel signs, nasal signs and visarga are letters of their own, and so is ء.
- Each of आ इ ई उ ऊ ऋ ए ऐ ओ औ is the same letter as its own sign, for rhyme only. That includes finding a double-spaced poem's title, but not matching a refrain or telling two words apart. Where the rhyming words write a vowel both ways, the index shows the sign.
- A couplet's first line is only shortened if both of its lines follow the pattern, except in a correction whose words don't close most couplets.
- A word ends at any whitespace, or at sentence punctuation such as ، or ؟. A hyphen, an apostrophe, a Roman full stop or a zero-width character doesn't end one, so a refrain that's joined to its rhyme word stays in full.
- Spaces, hyphens, zero-width characters, tatweel, punctuation around words, verse numbers and Unicode composition don't affect a match. Case, vowel marks and Arabic forms of Urdu letters do, so list those as variants. A digit that touches a word's letters, as in `hai2`, is part of the word, unless it's raised, as in `hai²`.
- Variants apply to whole words. One that's joined to another word of the refrain only matches if the opening line or some couplet's second line has those words apart. Lines of the list that share a spelling are merged.
- A listed phrase also counts as listed, on the same line, with variants in the places of any of its words, singly or several together. That holds wherever variants apply, and can merge two lines. Only variants that are written in the list are put in a phrase.
- A line with no letters ends a stanza, unless the whole poem is double-spaced. Each stanza is paired from its top, and a line that's left over is kept in full.
- If a double-spaced poem has an odd number of lines, the first is a title, unless more couplets end in one letter with it than without. If the number is even, it's only a title if every couplet then ends in one letter, and that's more than did before.
- Spaces, punctuation and verse numbers around a stored refrain's words aren't words, so storing the poem again may move them out of the refrain.
- A refrain is reported in its most used spelling. A tie goes to the first in the file's list, which for the old writer is the order they were typed in. A file in which no line uses a spelling has no refrain.
- The index shows a poem's most used refrain in the first listed spelling, without tatweel or invisible characters, and groups refrains that then differ only in spaces or hyphens. A group is shown in the form that most of its poems would have alone. A tie goes to the tied form whose poem is first by name, in Unicode's order.
- The index matches less loosely than a poem does. With `kya = kia`, a poem that mostly writes `kiahai` is only listed under `kya hai` if `kya hai = kiahai` is listed too.
- In the index, Urdu comes first, letter by letter in the order of its alphabet, whatever its spacing, optional marks or Arabic forms. Other scripts follow in Unicode's order, so capitals come before small letters. Poems with no refrain come last.
- The index's rhyme ending is the longest run of whole letters that the rhyming words share, or empty if most don't rhyme. Those words come before the refrain in the couplets' second lines and the opening line, or in any line if a hand-entered refrain doesn't close most couplets. With no refrain, they're the couplets' last words.
- Two poems with the same name in one run are refused before anything is stored. A file in the archive is damaged if either this program or the old reader can't read it. It's reported, left out of the index, and only overwritten with `--replace`. That includes a file that isn't JSON, such as one with `NaN` in an added field, and one that repeats a field of the format.
- No file in the archive is saved through a symbolic link, and none is read through one that leads out of the folder. The folder itself may be a link.
- In the index, a cell that a spreadsheet would run as a formula, such as the name `-a`, has a `'` before it.
- A review and a correction count the lines of the poem's text, even if a hand-edited file has several of them in one stored line. A field that was added to such a stored line can't be kept, since it belongs to no one line.
- In a review, a word is the same whatever its hyphens, tatweel or invisible characters, and a listed variant counts with or without its optional marks. A shortened line that has no word before its refrain still counts as a line.
- In a correction, variants apply to the words as I type them. With `kya = kia`, `--refrain "kya hai"` matches `kiahai`, but `--refrain kyahai` doesn't match `kia hai`. A line that's in no couplet, such as a title, is shortened like any other.
- `"corrected"` is an added field if it's in a line, or has any value but `true`. At the top of the file, such a field can't be kept beside the mark, so a correction is refused.
- A correction lays the file out afresh, with the mark first. Added fields keep their order, and are copied just as they're written.
- Correcting a poem in a missing archive makes the folder and its index, as any run but a review or a refresh does. The poem is refused as absent.
- `--replace` doesn't overwrite a file that the disk fails to read, since it may hold a correction.
- If a corrected file has since been damaged, and I supply the same text, `--replace` keeps it so long as this program or the old reader still gets that text from it, as when an editor has added a byte-order mark. It's reported until I mend or remove it. Any other damaged file is replaced.
- Rules 8, 10 and 11 outrank a refresh. It leaves a file byte for byte if it's corrected, has added fields, or would lose a word of its refrain in any line, even if other lines would gain. That poem counts as refreshed but not changed, which is no failure. If it isn't corrected and would otherwise have changed, the reason goes to standard error, each time.
- A refresh never carries added fields over as a correction does. So a poem with a `"poet"` only takes up a new spelling through `--correct`, or loses the field through `--replace`.
- A false refrain that's already stored stays through a refresh, until I replace or correct it.
- A poem that a refresh can't read or save is treated like a damaged one: it's reported and not counted, and the exit code is 1.
