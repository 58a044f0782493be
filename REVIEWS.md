# Reviews

## 2027-01-07, at 4dbf344
I added the package to a separate program, and tried:
- README.md's example, odd texts and names (empty, NUL, emoji, "1", "removed #1"), and edits of places and rounds that don't exist.
- About 370,000 edits on 4,800 of the tests' random forms, which were saved, resumed and revised, with many corrections to a spelling that already had answers. Nothing panicked, every removal and renaming could be undone exactly, and no correction changed another place's standing answer without its preview listing it.
- Two screens on one interview, and the gaps that README.md and NOTES.md name.
- Large forms. A correction took 7 ms for 10,000 rounds, 0.12 s for 100,000 and 1.4 s for a million.

### Bug
**After a removal, an out-of-date reply passes README.md's check, and erases another person's answer.**
- Input: the form is the number `people`, and that many times, the texts `name` and `allergy`, with no `depends_on`. Finish it with 3, Ann none, Bob pollen and Cy peanuts. One tab shows Bob's allergy[2], and is sent its `stop.context`, as README.md says. A second tab applies `:remove(at("people"), 1)`. The first then replies "dust", and the caller compares the contexts before it calls `answer`.
- Right answer: the reply is found to be out of date, and Cy keeps peanuts. The owner left this check to the caller "as README.md says", and by rule 9 an answer belongs to the person it was given for, and nobody's details are erased.
- What happened: the contexts matched, and `answer` succeeded. `submit` succeeded with Bob pollen and Cy dust, and "peanuts" was nowhere in the saved JSON.
- With `allergy` depending on `name`, a late reply to name[2] still passes, and replaces Cy's name. Sent as `:correct(at("name", ["2"]), "Bob")`, it erases "Cy" from the save, and Bob is submitted with Cy's peanuts.

### For the owner to decide
I saw each of these. They follow the tickets, README.md or NOTES.md, but could hurt a user.
1. **Should an edit from an out-of-date screen be caught?** README.md's check is only for `answer` and `confirm`, and wouldn't catch this one. One tab shows the employer "Acme Ldt", whose pay is 100. Another answers "Globex" and 200. The first then corrects the employer to "Acme Ltd". "Globex" is erased, and Acme Ltd can be submitted with 200.
2. **Is README.md's warning enough for a question that a revision takes out and brings back?** Finish the bug's form with Ann none and Bob peanuts, resume without `allergy`, remove Ann, and resume with it. Bob's allergy stands as "none", with nothing to confirm.
3. **Should a preview warn that a correction will supersede an answer?** This is NOTES.md's first open question. Answer "Acme" and the pay 100, then "Acne" and 200, and correct that to "Acme". The preview lists nothing, and 100 no longer stands or is offered. Correcting it back doesn't undo that: answering "Acme" then offers 200.
4. **Does this break rule 11?** It's NOTES.md's second open question, and no condition is involved. In an "add another" section whose `more` depends on `name`, answer John, 1950 and yes, and change the name to Jon. One question is open. After correcting Jon to John, round 2's three are.
5. **Should a removal change who's counted in other circumstances?** `people` depends on `year`. 2025 has Ann and Bob, and 2026 adds Cy. Remove Bob in 2026 and go back to 2025. It can be submitted with Ann and Cy, who was never given for that year.
6. **Should putting back work where the yes/no comes first,** as in "Add someone?" and, if so, `name`? Enter Ann and Bob, remove Bob, answer the first yes/no with no, and put back. Ann returns, and Bob doesn't.
7. **Should there be a way to delete a removed person?** Their details stay in the saved JSON for good.
8. **Is this size acceptable?** If the rent depends on everyone's name, and each person's share on the rent, 500 people save as 17 MB. A change then takes 0.12 s, where README.md gives about 2 ms for 1,000 questions.
