# Reviews

## 2027-01-08, at 66351da

Three bugs, none of which changes or loses a poem's text. Below, ` / ` is a line break.

### What I tried
- Five refreshes of 4,000 generated files from the old writer, each with its own variants, against storing those poems afresh. Every text stayed exact, just the right files changed, and a second refresh changed nothing.
- Urdu, Devanagari and Roman poems with marks, verse numbers, quotes, CR LF, a byte-order mark and many layouts.
- Stored files that were cut short, edited by hand or linked, odd names, and the archive's own files as poems.
- Killing a refresh, two refreshes and a correction at once, and piping a review into corrections.
- Speed: 2,000 poems refresh in under a second if none changes. One poem of 25,000 couplets takes 19 s to store.

### Bugs

**1. In Devanagari, any two letters with a nukta rhyme, so a poem without a refrain is given one.** क़, ग़, ज़ and फ़ are different letters (q, gh, z and f), and very common in ghazals.
- Input: `सुबह हुई / मौसम साफ़ है / शाम ढली / यही तो इश्क़ है / रात गई / दिल में दाग़ है`, with no variants.
- Right: `no refrain`. The opening couplet doesn't have है in both lines, and *saaf*, *ishq* and *daagh* don't end in the same letter (NOTES.md, rule 3 and "Words rhyme in writing"). The same poem in Urdu or Roman script gets `no refrain`.
- Seen: `refrain in 3 lines: है`, and a review has no doubt. It's the same if each letter is typed as one character, such as U+095E.
- It also shortens a couplet that departs (rule 4). Take `ये दिल का साज़ है / ये मेरी आवाज़ है / कुछ और / यही तो राज़ है / कुछ और / ये मेरा इश्क़ है / कुछ और / वही अंदाज़ है`. It should have the refrain in 4 lines, the rhyme ending `ाज़`, and the doubt `line 6 departs`, as it does with दर्द for इश्क़. It gets 5 lines and no doubt, and the index's rhyme ending is a lone dot, U+093C.

**2. Listing a variant makes one word count as two if it's written with and without an optional mark, so a poem without a refrain is given one.**
- Input: `یہ سفر کیونکَر ہو / وہ بات کیونکر ہو / رات گئی / اب صبح کیونکر ہو`, with `--variants samples/spellings.list`, which has `کیوں کر = کیونکر`. The first line has a zabar.
- Right: `no refrain`, as without the list. The same word comes before ہو in every line, and NOTES.md says that words "that differ only in listed variants or optional marks count as one word before a refrain".
- Seen: `refrain in 3 lines: ہو`. A refresh with that list gives it to the poem that was stored without one, and supplying it again without the list keeps it.

**3. A long review that's piped into corrections never ends.**
- Input: an archive of 1,500 copies of samples/dil-e-nadan.txt, stored by the old writer with `کیا ہے` and `کیاہے`, so that the review prints 99 KB. Then:

      tmp/main ARCHIVE --review | while IFS=: read name doubt; do
        [ -n "$doubt" ] && tmp/main ARCHIVE --correct "$name" --refrain "کیا ہے" --variants samples/spellings.list
      done

- Right: every poem is corrected, as happens with 20 copies. README.md says that two runs at once take turns.
- Seen: none was corrected in 90 s, when I stopped it. The first correction says `waiting for the lock`, and the review never finishes. Saving the review to a file first avoids this.

### For the owner to decide
Each of these follows NOTES.md, but could hurt.
1. **Should `--replace` overwrite a corrected file that no reader can read?** Add `"poet": "Mir"` with a stray comma, or save the file as UTF-16, and supply the same text with `--replace`. The correction is gone, with exit 0 and no warning, despite rule 11.
2. **Should a refresh take up a spelling in an old file that also shortens a line by chance?** The old writer shortens every line that ends in the refrain, even a first line such as `wo bezar hai`. Listing `hai = hay` then never shortens that poem's line in `hay`, since the chance line would lose its word. Standard error says that it was kept, and each such poem needs `--correct`. This will be common with a refrain like ہے. A file with added fields is left too, which is the open question in NOTES.md.
3. **Should a refresh overrule an old file that was entered with no refrain?** Two couplets in `mera dil` and `tera dil` get `dil`, which is printed, but a review has no doubt about it. One refresh does that across the archive, with no preview, and no later one takes it back.
4. **Should a variant of one word rename a refrain that has those letters as two?** With `kisi = kisee` listed, a poem that only writes `ki si hai` is indexed under `kisi hai`, which is a different phrase.
5. **Should more layouts be read, or else be named under Limits in README.md?** A double-spaced poem silently gets `no refrain` if any two lines are adjacent, as in a two-line note of its source. An extra line, such as the ق that marks a qit'a or a label `Sher 2`, puts the rest of its stanza out of step. A review did show each of these.
