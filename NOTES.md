# Notes

## Open questions about the spec
1. Should putting back be refused, or give a yes, where the returning round's own yes/no doesn't stand and has an old no? Remove Cy, the last of three, add Di in her place, change the year that the yes/no depends on, and put Cy back at her old number. Her old no is offered, and confirming it leaves Di dormant, though Di was never removed. It's allowed today, since an edit changes only a yes/no that stands. README.md warns of it.
2. In a section that asks "Add someone?" before the name, should it be refused to remove the closing round, which says no? The person before it then gets the no, and their answers go dormant. It's allowed today. The preview lists them, and putting back restores them.

## Rules that must always hold
1. What I submit has an answer to every question on my current route, and nothing from a branch that I left.
2. An answer that I gave under other circumstances doesn't count until I confirm it, and doesn't steer the route either.
3. If I change an answer and change it straight back, everything is exactly as it was.
4. Changing one answer never erases another, and an answer counts again when its circumstances return.
5. A preview tells me what the change would really do, and changes nothing.
6. An answer that's refused changes nothing, and there's always a next question that I can answer until I can submit.
7. When I go through the same people again, a question or a branch that refers to the earlier section goes by that person's own answers there, and not by anyone else's.
8. Sharing rounds makes no difference to a form in which no two sections have the same driver, either in what it does or in its speed.
9. After I remove, put back or rename someone, every answer still belongs to the person that I gave it for, and nobody's details are erased.
10. If I remove someone and put them straight back, or rename them and rename them straight back, that always succeeds, and everything is exactly as it was.
11. Unless a condition sees the difference, correcting a spelling never leaves me with more to answer or confirm.
12. If replies and edits are checked as README.md says, none lands on a person or an answer other than the one that I was shown.
13. After a correction, every answer still counts when its circumstances, as respelled, return.

## Other rules
The owner has decided these eight:
- An answer whose context returns counts at once, and isn't just offered.
- Meaning is inherited. If the street depends on the city and the city on the country, then after a change of country the street needs confirming, even once the same city is confirmed.
- A section's answers don't take on their driver's context, since the programmer says what each question depends on.
- The caller limits the length of lists and texts. The package limits only counted rounds, to a million by default.
- The caller checks for a reply or an edit from an out-of-date screen, as README.md says. `answer`, `confirm` and `apply` don't.
- A counted section that a branch skips still has its standing count of rounds, which can be removed and put back.
- In an "add another" section that's off the route, only round 1 can be put back.
- Questions that a restored answer brings to light after a correction aren't more work, under rule 11.

The rest:
- Where several earlier answers could be offered, the one whose context has most answers in common with the present one is. In a tie, it's the one whose context was first answered in later.
- A new answer replaces the old one from the same context. So does the count or yes/no that an edit gives. Apart from a renamed item's old name and a corrected text's old spelling, that old value is the only thing that's ever forgotten.
- The choices of a `many_of` are stored and submitted sorted, so their order is never a change, but its rounds follow the order of the options. The order of a `list` is part of its value.
- Texts are compared exactly, and may be empty. Answering a list with an item spelled differently starts a new round, and the old round's answers go dormant. Only the `:rename` edit takes them along.
- A question that the route skipped fails `equals`, `includes` and `at_least`, and ends a `while_yes`. It's absent from a context, which differs from having any answer.
- Where an id means several rounds, one of those tests passes if any round's answer does, but it's undecided until all of those answers stand. A question or a branch waits for no other round.
- `all_of`, `any_of` and `none_of` are decided as soon as one part decides them.
- A question can't refer to an earlier round of its own section.
- An answer inside an undecided branch or section is on hold, even if something else would keep it off the route or stop it from counting.
- Confirming an answer that already stands is refused.
- Saved JSON is trusted to be what `json.encode` wrote. If it's edited to have two answers for one context, only the first can stand, and a place with an empty list of answers still has a fate.
- An answer's preview lists only the places that would join the route, whose fate changes, or where another stored answer would stand, and never the changed place itself. A dormant answer that would go on hold but stay off the route isn't listed, and nor is a question that would leave the route without ever having been answered.
- An answer that was saved under a wider context than its question now has, such as every pet's kind, needs confirming like any other from another context.
- Under a revised form, answers are matched by question id and rounds. One that no longer fits its question is kept, but neither counts nor is offered, and a waiting question that has only such answers is unanswered, not on hold. If a `list` becomes a `many_of`, an answer that fits but isn't sorted needs confirming, which sorts it. Rewording a question changes nothing, so give it a new id if its meaning changes.
- A removed round is named "removed #1", or by the next such name that nothing stored uses. Its answers are dormant, and never on hold.
- A list that drives no section can't have an item renamed, and nor can a `many_of`. Renaming an item to its own name is refused, as that name is in use.
- A returning round displaces every later one, so its own yes/no becomes yes if any of those is on the route or has an answer on hold.
- Putting back isn't refused for an answer that's dormant with or without the no, for one that the no only puts on hold or leaves to confirm, or if the round already says no.
- An edit's preview goes by the same rules as an answer's, once the old places have their new names. The preview of a removal lists dormant answers among those that it takes away, but not those that another removal has already taken. The preview of putting back treats the returning answers as dormant ones, so it doesn't list those that stay off the route. It lists the round's own yes/no unless it changes that answer.
- Under a revised form, an edit leaves a place as it is if the form no longer has its question, or has it inside more or fewer sections. The contexts of the answers there still follow the edit. If a revision moves a question into a section over a list, a removed round's name is taken for an item's, as any other round's is.
- A correction's preview goes by the same rules as an answer's, once the old contexts are respelled. So it lists an answer that was given under the new spelling, and would stand again, as restored.
- A correction that has several clashes names the place that was first answered. An answer that no longer fits, or whose place a revised form doesn't have, can clash like any other.
- Where a correction makes two equal answers one, that takes the old spelling's turn among the offers if the corrected place had the old text in those circumstances, and otherwise the new spelling's.
- A superseded answer never stands. It's only offered if, under a revised form, the one that superseded it no longer fits.
- Under a revised form, a correction also respells the contexts of places that the form no longer has. It leaves the items of a list alone, even if the corrected question used to be that list.
