# Reviews

## 2027-01-08, at 66351da

Three bugs, none of which changes or loses a poem's text. Below, ` / ` is a line break.

### What I tried
- Five refreshes of 4,000 generated files from the old writer, each with its own variants, against storing those poems afresh. Every text stayed exact, just the right files changed, and a second refresh changed nothing.
- Urdu, Devanagari and Roman poems with marks, verse numbers, quotes, CR LF, a byte-order mark and many layouts.
- Stored files that were cut short, edited by hand or linked, odd names, and the archive's own files as poems.
- Killing a refresh, two refreshes and a correction at once, and piping a review into corrections.
- Speed: 2,000 poems refresh in under a second if none changes. One poem of 25,000 couplets takes 19 s to store.

### Bugs

**1. In Devanagari, any two letters with a nukta rhyme, so a poem without a refrain is given one.** क़, ग़, ज़ and फ़ are different letters (q, gh, z and f), and very common in ghazals.
- Input: `सुबह हुई / मौसम साफ़ है / शाम ढली / यही तो इश्क़ है / रात गई / दिल में दाग़ है`, with no variants.
- Right: `no refrain`. The opening couplet doesn't have है in both lines, and *saaf*, *ishq* and *daagh* don't end in the same letter (NOTES.md, rule 3 and "Words rhyme in writing"). The same poem in Urdu or Roman script gets `no refrain`.
- Seen: `refrain in 3 lines: है`, and a review has no doubt. It's the same if each letter is typed as one character, such as U+095E.
- It also shortens a couplet that departs (rule 4). Take `ये दिल का साज़ है / ये मेरी आवाज़ है / कुछ और / यही तो राज़ है / कुछ और / ये मेरा इश्क़ है / कुछ और / वही अंदाज़ है`. It should have the refrain in 4 lines, the rhyme ending `ाज़`, and the doubt `line 6 departs`, as it does with दर्द for इश्क़. It gets 5 lines and no doubt, and the index's rhyme ending is a lone dot, U+093C.

**2. Listing a variant makes one word count as two if it's written with and without an optional mark, so a poem without a refrain is given one.**
- Input: `یہ سفر کیونکَر ہو / وہ بات کیونکر ہو / رات گئی / اب صبح کیونکر ہو`, with `--variants samples/spellings.list`, which has `کیوں کر = کیونکر`. The first line has a zabar.
- Right: `no refrain`, as without the list. The same word comes before ہو in every line, and NOTES.md says that words "that differ only in listed variants or optional marks count as one word before a refrain".
- Seen: `refrain in 3 lines: ہو`. A refresh with that list gives it to the poem that was stored without one, and supplying it again without the list keeps it.

**3. A long review that's piped into corrections never ends.**
- Input: an archive of 1,500 copies of samples/dil-e-nadan.txt, stored by the old writer with `کیا ہے` and `کیاہے`, so that the review prints 99 KB. Then:

      tmp/main ARCHIVE --review | while IFS=: read name doubt; do
        [ -n "$doubt" ] && tmp/main ARCHIVE --correct "$name" --refrain "کیا ہے" --variants samples/spellings.list
      done

- Right: every poem is corrected, as happens with 20 copies. README.md says that two runs at once take turns.
- Seen: none was corrected in 90 s, when I stopped it. The first correction says `waiting for the lock`, and the review never finishes. Saving the review to a file first avoids this.

### For the owner to decide
Each of these follows NOTES.md, but could hurt.
1. **Should `--replace` overwrite a corrected file that no reader can read?** Add `"poet": "Mir"` with a stray comma, or save the file as UTF-16, and supply the same text with `--replace`. The correction is gone, with exit 0 and no warning, despite rule 11.
2. **Should a refresh take up a spelling in an old file that also shortens a line by chance?** The old writer shortens every line that ends in the refrain, even a first line such as `wo bezar hai`. Listing `hai = hay` then never shortens that poem's line in `hay`, since the chance line would lose its word. Standard error says that it was kept, and each such poem needs `--correct`. This will be common with a refrain like ہے. A file with added fields is left too, which is the open question in NOTES.md.
3. **Should a refresh overrule an old file that was entered with no refrain?** Two couplets in `mera dil` and `tera dil` get `dil`, which is printed, but a review has no doubt about it. One refresh does that across the archive, with no preview, and no later one takes it back.
4. **Should a variant of one word rename a refrain that has those letters as two?** With `kisi = kisee` listed, a poem that only writes `ki si hai` is indexed under `kisi hai`, which is a different phrase.
5. **Should more layouts be read, or else be named under Limits in README.md?** A double-spaced poem silently gets `no refrain` if any two lines are adjacent, as in a two-line note of its source. An extra line, such as the ق that marks a qit'a or a label `Sher 2`, puts the rest of its stanza out of step. A review did show each of these.

## 2027-01-08, at 8b8c166

A second review of the same code, which looks where the one above didn't. Three more bugs, none of which changes or loses a poem's text. The first two need a list that has both a phrase and one of its words.

### What I tried
- About twenty ghazals and other poems in three scripts, most of them well known, with their reviews and index rows.
- 5,717 poems built from a known refrain, with drawn spacing and variants. All but five were cut just where they should be. Those five have two couplets, a repeated rhyme word and a refrain that's joined differently in each line, and got only its last words.
- 4,000 texts of odd characters, such as NUL and U+FFFF. The old reader gave each back exactly.
- Lists whose lines overlap, options that are repeated or reordered, many forms of path, and poems and lists from pipes.
- An empty or misleading environment for Python, a missing main.foreign, few file handles, and folders and pipes named like poems. A save keeps the file's permissions.
- Speed: 10,000 poems with added fields, a list of 50,000 lines, 600 ghazals in one file and an added field of 80 MB each took under 4 s.

### Bugs

**1. Two listed spellings of a refrain don't match each other unless some line has the form that links them, so the refrain is missed or cut short.**
- Input: a list of the two lines `کے لیے = کیلئے` and `لیے = لئے`, which are three everyday spellings of *ke liye*. The poem is `دل دکھانے کے لئے / چھوڑ کے جانے کے لئے / کچھ اور / منانے کیلئے`.
- Right: `refrain in 3 lines: کے لئے`. SPEC.md finds refrains despite listed variants, and this list makes both spellings variants of کے لیے. The index agrees, and puts poems in either one under that heading. NOTES.md only asks that some line has the words apart, and two do.
- Seen: `no refrain`, and a refresh changes nothing. Write لیے in the second line alone, and all three lines match. They also do with `--correct NAME --refrain "کے لیے"`.
- With one more couplet, `کچھ اور / نبھانے کے لئے`, the refrain is found, but line 4 is in full and a review says that it departs.
- With `رنجش ہی سہی دل ہی دکھانے کے لئے آ / آ پھر سے مجھے چھوڑ کے جانے کے لئے آ / کچھ تو مرے پندار محبت کا بھرم رکھ / تو بھی تو کبھی مجھ کو منانے کیلئے آ`, the refrain is `آ` and the index's rhyme ending is `لئے`. They should be `کے لئے آ` and `انے`.

**2. Listing one more variant splits a refrain's poems between two headings of the index.**
- Input: x.txt is `دل دکھانے کے لیے / چھوڑ کے جانے کے لیے / کچھ اور / منانے کے لیے`, and y.txt is the same with لئے for each لیے. With the list `لیے = لئے`, both are under کے لیے. Add the line `کیلئے = کے لیے`, and run again.
- Right: both under کیلئے. NOTES.md says that the index shows a refrain "in the first listed spelling", and the two refrains still differ by just one listed word. Within a poem they still match. The exception in NOTES.md is for joined words, and neither poem has any.
- Seen: `کیلئے,انے,x` and `کے لیے,انے,y`, with no warning. A list of `لئے = لیے` and `کے لیے = کیلئے` splits them too.

**3. An archive whose path ends in `/.` is refused.** This one is slight.
- Input: `tmp/main ARCHIVE/. --review`, for an archive that exists. Storing and refreshing do the same.
- Right: the same as for `ARCHIVE`, `ARCHIVE/./` or `.` from inside it, which all work.
- Seen: exit 2, and `"(an invalid path, such as one with a name that's empty, . or .., or contains a slash)": the path or the operation is invalid`.

**More inputs for the first review's bug 1,** which isn't only about the nukta. Each of these gets a refrain in 3 lines, though the words before it end in different letters:
- With a halant: `सुबह हुई / यही जगत् है / शाम ढली / वही महान् है / रात गई / बड़ा विद्युत् है`.
- In Roman script, with U+0324 under a letter: `subh hui / ye ghalat̤ hai / sham dhali / wo maraz̤ hai / raat gayi / ye bahs̤ hai`.

### For the owner to decide
None of these is ruled out by NOTES.md, but each could hurt.
1. **Should a Devanagari vowel rhyme with its own sign, as आ with ा, and ई with ी?** Now हुआ and दुआ don't rhyme with दवा and माजरा, though they do in Urdu and Roman script. So in Ghalib's *dil-e-nadan*, the opening line and the couplet in दुआ stay in full, and a review says that the couplet departs. No variant helps, and each such poem needs `--correct`.
2. **Should an option that's given twice be refused?** The last one silently wins, with exit 0. `--variants a.list --variants b.list` ignores the first list. The old writer takes several spellings, so `--correct hasti --refrain "ki si hai" --refrain "ki si hay"` is a natural thing to type. It leaves the refrain in one line of three, and marks that as corrected.
3. **Should a refresh lengthen a refrain that this program found too short, even if a first line then loses it?** This is the first review's question 2, but it needs no old file. `tujhe hua kya hai / dard ki dawa kya hai / dil mera jala hai / ye majra kia hai` gets `hai` in 4 lines. After `kya = kia` is listed, a refresh keeps `hai` because of line 3, and says so.
4. **Should a correction shorten every line that has the words, if a line is missing late in the poem?** Take `dil hua kya hai / dard ki dawa kya hai / hum hain mushtaq / ye majra kya hai / main bhi zaban / mudda kya hai / phir ye khuda kya hai / ye pari chehra log / ishwa o ada kya hai`. README.md offers `--correct` as the mend, but line 7 is taken to open a couplet that departs. It stays in full, and the review then has no doubt.
5. **Should tabs and direction marks be printed as they are?** They're printed as `�`, in names, refrains and departing lines, though the files have them right. Pasted Urdu often has U+200F, and a name that has one can't be copied from a review into `--correct`.
