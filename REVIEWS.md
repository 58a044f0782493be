# Reviews

## 2027-01-07, at 4dbf344
I added the package to a separate program, and tried:
- README.md's example, odd texts and names (empty, NUL, emoji, "1", "removed #1"), and edits of places and rounds that don't exist.
- About 370,000 edits on 4,800 of the tests' random forms, which were saved, resumed and revised, with many corrections to a spelling that already had answers. Nothing panicked, every removal and renaming could be undone exactly, and no correction changed another place's standing answer without its preview listing it.
- Two screens on one interview, and the gaps that README.md and NOTES.md name.
- Large forms. A correction took 7 ms for 10,000 rounds, 0.12 s for 100,000 and 1.4 s for a million.

### Bug
**After a removal, an out-of-date reply passes README.md's check, and erases another person's answer.**
- Input: the form is the number `people`, and that many times, the texts `name` and `allergy`, with no `depends_on`. Finish it with 3, Ann none, Bob pollen and Cy peanuts. One tab shows Bob's allergy[2], and is sent its `stop.context`, as README.md says. A second tab applies `:remove(at("people"), 1)`. The first then replies "dust", and the caller compares the contexts before it calls `answer`.
- Right answer: the reply is found to be out of date, and Cy keeps peanuts. The owner left this check to the caller "as README.md says", and by rule 9 an answer belongs to the person it was given for, and nobody's details are erased.
- What happened: the contexts matched, and `answer` succeeded. `submit` succeeded with Bob pollen and Cy dust, and "peanuts" was nowhere in the saved JSON.
- With `allergy` depending on `name`, a late reply to name[2] still passes, and replaces Cy's name. Sent as `:correct(at("name", ["2"]), "Bob")`, it erases "Cy" from the save, and Bob is submitted with Cy's peanuts.

### For the owner to decide
I saw each of these. They follow the tickets, README.md or NOTES.md, but could hurt a user.
1. **Should an edit from an out-of-date screen be caught?** README.md's check is only for `answer` and `confirm`, and wouldn't catch this one. One tab shows the employer "Acme Ldt", whose pay is 100. Another answers "Globex" and 200. The first then corrects the employer to "Acme Ltd". "Globex" is erased, and Acme Ltd can be submitted with 200.
2. **Is README.md's warning enough for a question that a revision takes out and brings back?** Finish the bug's form with Ann none and Bob peanuts, resume without `allergy`, remove Ann, and resume with it. Bob's allergy stands as "none", with nothing to confirm.
3. **Should a preview warn that a correction will supersede an answer?** This is NOTES.md's first open question. Answer "Acme" and the pay 100, then "Acne" and 200, and correct that to "Acme". The preview lists nothing, and 100 no longer stands or is offered. Correcting it back doesn't undo that: answering "Acme" then offers 200.
4. **Does this break rule 11?** It's NOTES.md's second open question, and no condition is involved. In an "add another" section whose `more` depends on `name`, answer John, 1950 and yes, and change the name to Jon. One question is open. After correcting Jon to John, round 2's three are.
5. **Should a removal change who's counted in other circumstances?** `people` depends on `year`. 2025 has Ann and Bob, and 2026 adds Cy. Remove Bob in 2026 and go back to 2025. It can be submitted with Ann and Cy, who was never given for that year.
6. **Should putting back work where the yes/no comes first,** as in "Add someone?" and, if so, `name`? Enter Ann and Bob, remove Bob, answer the first yes/no with no, and put back. Ann returns, and Bob doesn't.
7. **Should there be a way to delete a removed person?** Their details stay in the saved JSON for good.
8. **Is this size acceptable?** If the rent depends on everyone's name, and each person's share on the rent, 500 people save as 17 MB. A change then takes 0.12 s, where README.md gives about 2 ms for 1,000 questions.

## 2027-01-07, second review, at c612a12
The code and README.md's advice on out-of-date screens haven't changed, so the bug above is still open. I found no other wrong answer. In a copy of the package and a separate program, I tried:
- Forms that the tests' generator never makes: an "add another" whose yes/no comes first or in the middle, with steps after it that depend on it, and empty branches and sections. On 3,000 random forms from a generator that makes those too, answers, edits, corrections and previews agreed with the tests' model, through saves and revisions. The one difference was the model's fault: it takes the route to be known while an empty branch or section is undecided.
- About 11,000 runs of two to eight removals and renamings, which were saved, resumed and undone in reverse, and eight removals from 120 rounds with repeated names. Each restored the saved JSON exactly.
- A save cut short at every byte, a doubled one and other JSON, which were all refused. A save inside a text answer came back intact, and a save of 1.1 GB loaded.
- Edits while answers are on hold or belong to another year, a form that's rolled back, and the time taken by unfinished interviews and long choices.

### Bug
**While many rounds have an undecided branch, a preview takes up to 100 times as long as the answer, and can need gigabytes.** Its effect is small below tens of thousands of rounds, but where the range allows it, one typed number gets there.
- Input: the form is the number `people`, from 0 to 1,000,000, and that many times, the yes/no `works` and, when that's yes, a branch of text questions. Answer `people`, answer works[1] with no, and preview changing it to yes. The saved progress is under 200 bytes.
- Right answer: README.md says that a preview takes up to five times as long as a change.
- What happened is in the table. `fates()` took about half as long as the preview or a little less. Previewing a removal, which I tried up to 100,000 rounds, took about as long as the preview.

| `people` | Questions in the branch | `answer` | `preview` |
|-|-|-|-|
| 1,000 | 1 | 0.2 ms | 0.7 ms |
| 1,000 | 100 | 0.5 ms | 16 ms |
| 100,000 | 100 | 0.08 s, 0.1 GB | 7.5 s, 2.3 GB |
| 1,000,000 | 30 | 0.6 s, 0.8 GB | 30 s, 7.3 GB |

### For the owner to decide
I saw each of these. The first five follow the tickets or NOTES.md, but could hurt a user.
1. **Should putting someone back be able to drop someone who's on hold?** The form is `year`, and an "add another" section with `name` and `more`, which depends on `year`. Finish 2025 with Ann, Bob and Cy. Remove Cy, change to 2026, and put back. The preview lists nothing of Bob's. Cy returns ahead of him, and is offered her old no. Confirm it, and both years can be submitted with just Ann and Cy, though Bob was never removed.
2. **Should there be a way to rename an item to a name that it had before?** Answer the list `guests` with John, and his `allergy` with "none". Answer the list with Jon, and his allergy with "peanuts". Renaming Jon to John is refused. Answering the list with John instead makes "none" stand, with nothing to confirm. A text in the same position can be corrected, and keeps the newer answer.
3. **Should a removal take whoever has that number in other circumstances?** This is close to question 5 above, but here `name` depends on `year`, and the count doesn't. 2025 has Ann and Bob, and 2026 has Cy and Di. Remove Cy, and go back to 2025. It can be submitted with Bob alone.
4. **Should README.md warn that dropping a dependency can revive an outdated answer?** Answer `country`, and `price` with 40. Resume under a form in which `price` depends on `country`, and answer 55. Go back to the first form, as a rollback would. The price stands as 40, with nothing to confirm, though the country never changed.
5. **Should README.md warn about an answer that's a round's number?** After Ann, Bob and Cy, answer "Which person pays?" with 2, and remove Ann. It still stands, and now means Cy. The question had no `depends_on`, and README.md doesn't say that it needs one on `name`.
6. **Are these times acceptable?** With one question for each of 5,000 items, a change takes 0.9 ms if they're a `list`, and 18 ms if they're a `many_of` with all of them ticked. A program that fills in every answer takes 5 s and 107 s. With the list, a change takes 0.12 s if each round has a `:custom` condition on the list, and 0.4 s and 1.9 GB if the question depends on the list.
