# Notes

There are no open questions about the spec.

## Rules that must always hold
1. What I submit has an answer to every question on my current route, and nothing from a branch that I left.
2. An answer that I gave under other circumstances doesn't count until I confirm it, and doesn't steer the route either.
3. If I change an answer, remove someone or rename them, and undo that straight away, the undoing always succeeds, and everything is exactly as it was.
4. Changing or correcting one answer never erases another. An answer counts again at once when its circumstances return, with any corrections to their spelling.
5. A preview tells me what the change would really do, and changes nothing.
6. An answer that's refused changes nothing, and there's always a next question that I can answer until I can submit.
7. When I go through the same people again, a question or a branch that refers to the earlier section goes by that person's own answers there, and not by anyone else's.
8. After I remove, put back or rename someone, every answer still belongs to the person that I gave it for, and nobody's details are erased.
9. Unless a condition sees the difference, correcting a spelling never leaves me with more to answer or confirm. Questions that a restored answer brings to light aren't more work.
10. If replies and edits are checked as README.md says, none lands on a person or an answer other than the one that I was shown.

## Other rules
Answers and offers:
- Where several earlier answers could be offered, the one whose context has most answers in common with the present one is. In a tie, it's the one whose context was first answered in later.
- A new answer replaces the old one from the same context. So does the count or yes/no that an edit gives. Apart from a renamed item's old name and a corrected text's old spelling, that old value is the only thing that's ever forgotten.
- The choices of a `many_of` are stored and submitted sorted, so their order is never a change, but its rounds follow the order of the options. The order of a `list` is part of its value.
- Texts are compared exactly, and may be empty. Answering a list with an item spelled differently starts a new round, and the old round's answers go dormant.
- Confirming an answer that already stands is refused.

The route:
- A question that the route skipped fails `equals`, `includes` and `at_least`, and ends a `while_yes`. It's absent from a context, which differs from having any answer.
- Where an id means several rounds, one of those tests passes if any round's answer does, but it's undecided until all of those answers stand. A question or a branch waits for no other round.
- `all_of`, `any_of` and `none_of` are decided as soon as one part decides them.
- A `custom` condition gets its answers in the order of its ids, and each question's rounds in the order of the route.
- A question can't refer to an earlier round of its own section.
- An answer inside an undecided branch or section is on hold, even if something else would keep it off the route or stop it from counting.
- The route isn't known while a branch or section is undecided, even one that has no steps.

Shared rounds:
- Sections with different drivers share nothing, even if their rounds have the same names.
- Each section around an earlier question is matched separately. If `weight` is asked for each year and each pet, then in a later section over the pets it means that pet's weight in every year.
- Where sections with one driver are nested in each other, those around the earlier question pair off with those around the later step, outermost first. Any that's left over isn't matched. So in the round [Rex][Tom] of two nested sections over the pets, `kind` means Rex's, and there's no way to refer to Tom's.
- A question in an earlier section can drive a section wherever all the sections around it are matched. Elsewhere it could have many answers, so `Form` fails with `cannot_drive_section`.

Edits:
- A counted section that a branch skips still has its standing count of rounds, which can be removed and put back. The owner decided this.
- In an "add another" section that's off the route, only round 1 can be put back. The owner decided this too.
- A removed round is named "removed #1", or by the next such name that nothing stored uses. It's saved with the rest, and follows any round around it that's moved or renamed. Its answers are never on hold, and an offer's context shows them under that name.
- A list that drives no section can't have an item renamed, and nor can a `many_of`. Renaming an item to its own name is refused, as that name is in use.
- Someone follows a removed or returning round of an "add another" section if any later round is on the route or has an answer on hold.
- Putting back isn't refused as `would_go_dormant` for an answer that's dormant with or without the no, for one that the no only puts on hold or leaves to confirm, or if the round already says no.
- A correction that has several clashes names the place that was first answered. An answer that no longer fits, or whose place a revised form doesn't have, can clash like any other.
- Where a correction makes two equal answers one, that takes the old spelling's turn among the offers if the corrected place had the old text in those circumstances, and otherwise the new spelling's.

Previews:
- An answer's preview lists only the places that would join the route, whose fate changes, or where another stored answer would stand, and never the changed place itself. A dormant answer that would go on hold but stay off the route isn't listed, and nor is a question that would leave the route without ever having been answered.
- An edit's preview goes by the same rules, once the old places have their new names and the old contexts are respelled. So a correction's lists an answer that was given under the new spelling, and would stand again, as restored.
- The preview of a removal lists dormant answers among those that it takes away, but not those that another removal has already taken. The preview of putting back treats the returning answers as dormant ones, so it doesn't list those that stay off the route. It lists the round's own yes/no unless it changes that answer.

Revised forms and old saves:
- Under a revised form, answers are matched by question id and rounds. One that no longer fits its question is kept, but neither counts nor is offered, and a waiting question that has only such answers is unanswered, not on hold. If a `list` becomes a `many_of`, an answer that fits but isn't sorted needs confirming, which sorts it. Rewording a question changes nothing, so give it a new id if its meaning changes.
- An answer that was saved under a wider context than its question now has, such as every pet's kind, needs confirming like any other from another context.
- An edit leaves a place as it is if the form no longer has its question, or has it inside more or fewer sections. The contexts of the answers there still follow the edit, and a correction respells them.
- If a revision moves a question into a section over a list, a removed round's name is taken for an item's, as any other round's is.
- A correction leaves the items of a list alone, even if the corrected question used to be that list.
- A superseded answer is only offered if, under a revised form, the one that superseded it no longer fits.
- Saved JSON is trusted to be what `json.encode` wrote. If it's edited to have two answers for one context, only the first can stand, and a place with an empty list of answers still has a fate.
