# Reviews

## 2027-01-08, of 40b4906 (the contingency)
One small bug. I found none in the money, in who may do what, or in what's saved. "The farm" is the house in src/farm.tests: a budget of £30,000, and a plan of Scaffolding, Roof and Walls.

### What I tried
- **On the built server:** the contingency's edges, and 12,000 random steps in 60 houses against a model written for this review. Also a stranger, a repeated call, eight bookings at once, a kill and restart, and a house saved before the contingency. With 60 jobs and 24 relatives, a plan or a booking took under 0.1 s.
- **In Chromium:** trial budgets up to £100,000,000, oddly typed amounts, double clicks, undoing a removal, forms overtaken by another device, and a restart under an open confirmation. Also a phone's width, and printing to an A4 PDF.
- **Not tried:** password resets, the staff's screens, disabled accounts and other browsers.

### Bugs
1. **Two jobs can have names that look the same.**
   - Input: on the farm, add a job named "Roof" followed by U+FFFC, which can come with text that's pasted from beside a picture. U+FFF9, U+FFFA, U+FFFB and U+2800 do the same, and so does renaming a job.
   - Right answer: "There's already a job called…", as for "Roof" and U+200B. NOTES.md rules out names that differ only in invisible characters, and the app itself refuses U+FFFC alone as a blank name.
   - What it did: saved each one. The jobs screen and a relative's ranking then list several jobs called "Roof".

### For the owner to decide
These follow README.md and NOTES.md, but could hurt someone.

1. **After a booking, one relative can outvote two.** With £20,000, Ann ranks Kitchen (£10,000), Roof, Drains (£5,000 each) and Walls (£10,000). Roof and Drains are booked. Cy and Di then join, and both put Walls over Kitchen. Everyone has finished, but Kitchen wins by 10 points to 8, since only Ann's answers place the booked projects. If she starts over and again prefers Kitchen, Walls wins by 10 to 8. The Family screen says "Every relative has an equal say".
2. **A project can change a great deal with no notice.** On the farm, make Roof need a new £9,000 preparation, and describe it as "only the porch roof". It's still funded on the old answers, Walls drops out, and nobody is told. Marking Roof as preparation takes it out of the plan, also with no notice.
3. **Removing a rewritten project ends its notice, but not what was inferred through it.** Ann puts A over X. The builder renames X to Y and adds B, and she puts Y over B. Once Y is removed, A is funded over B, though she never compared them, isn't asked to, and has no notice.
4. **An overrun drops a project while the contingency is untouched.** On the farm at 10%, book Roof and give it an actual cost of £19,001. Walls drops out for want of £1, with all £3,000 still set aside and no warning. At £27,000, the whole contingency goes. These are the two open questions in NOTES.md.
5. **A real bill that's over the budget can't be recorded.** With Roof booked, an actual cost of £27,001 is refused. The plan goes on showing the quote, and money left, until the builder raises the budget.
6. **A booked project's "Changed since…" mark can't be accepted.** Reprice Roof, and book it before anyone has kept their answers. The plan names all three relatives, but their Choose screens no longer offer "Keep my answers".

Two that the owner has already decided still hold: removing Ann swaps Roof for Kitchen in the farm's plan, and 24 people who are only waiting fill a house.
