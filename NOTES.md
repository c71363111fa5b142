# Notes

## Open questions
- **How much repetition makes a refrain?** SPEC.md doesn't say. A missed refrain loses nothing and an invented one is forbidden, so it has to close more than half of the couplets, and at least two. A lone couplet never has one.
- **Does a couplet with the refrain, but not the rhyme, depart from the pattern?** We say that it does, and keep it in full. Only the writing is seen, so that includes a rhyme for the ear alone, such as ہ among words in ا.

## Rules that must always hold
1. My poem expands to exactly the text that I supplied, with its own spellings and spacing.
2. A refrain is made of whole words, in every line that it's taken from.
3. A poem that has no refrain is never given one.
4. A couplet that departs from the pattern is kept in full.
5. Each way of writing the refrain is stored once.
6. No poem is saved until the old reader has expanded its file to the supplied text.
7. A poem in the archive is never lost, unless I ask for it to be replaced.
