# Notes

## Open questions about the spec
- **Does an answer whose context returns count at once, or is it only offered?** SPEC.md says that it's offered again, and also that changing back restores all progress exactly. Progress wouldn't be restored if each answer had to be accepted again, so it counts at once.
- **Is meaning inherited?** Say that the street depends on the city, and the city on the country. If the country changes and "Springfield" is confirmed, the street needs confirming too, since it's another Springfield. The spec doesn't say, and this errs on the side of asking.

## Rules that must always hold
1. What I submit has an answer to every question on my current route, and nothing from a branch that I left.
2. An answer that I gave under other circumstances doesn't count until I confirm it, and doesn't steer the route either.
3. If I change an answer and change it straight back, everything is exactly as it was.
4. Changing one answer never erases another, and an answer counts again when its circumstances return.
5. A preview tells me what the change would really do, and changes nothing.
6. An answer that's refused changes nothing, and there's always a next question that I can answer until I can submit.
