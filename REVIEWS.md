# Reviews

## 2027-01-08, of 87e6c4d (accounts, mail and upgrades)
This looks where the review below didn't. It found two bugs, both in how names are drawn, and none in the sums, in what the server allows, or in what's saved. "The farm" is as below.

### What I tried
- **Accounts:** reset and invitation links that were used, replaced or expired, and one used five times at once after a kill. Also staff reaching above their rank or into a house, disabling someone whose page is open, odd addresses, and an ADMIN_EMAIL that a member already has.
- **Running it:** a mail relay that refuses, defers or hangs on some addresses, plain HTTP under a name in HOSTS, and an upgrade from the first release with its pages still open. Also a data file cut short or missing, and two servers on one folder.
- **In Chromium:** amounts typed in five locales, markup and right-to-left text in names, another site's calls, and answering by keyboard. Also a session that ends under a form, two accounts in one browser, Back and Undo between two houses, double clicks on the People screen, dark mode, and the largest house with 12 plans open.
- **Not tried:** other browsers, a screen reader, a relay or proxy with TLS, the Docker release, and backups.

### Bugs
1. **A stranger can appear on the People screen under someone else's address.**
   - Input: Ed Smith has an account at `ed.smith@example.com`. A stranger creates one with an address of their own, `moc.elpmaxe@htims.de`, and the name "Ed Smith " followed by U+202E. The admin opens People. It takes a mailbox whose address spells Ed's backwards.
   - Right answer: the stranger's row shows the address that they confirmed, as a builder's Family screen does. Anyone can choose any name, so the address is all that staff have to go by.
   - What it did: both rows read "Ed Smith (ed.smith@example.com)", and look just the same. Each has "Make admin" and "Disable", so the admin can promote the stranger, or shut out Ed, by mistake.
2. **A job's name can scramble the figures beside it on the plan.**
   - Input: on the farm, set the budget to £17,000, and rename Scaffolding to "פיגום", which is its name in Hebrew.
   - Right answer: Roof's line has the name and its £3,000, and then "£1,000 short when its turn came."
   - What it did: from left to right, the line reads "Includes £1,000 .(£3,000) NAME short when its turn came." So the shortfall stands where the price should be. Walls has "Includes £5,000" in the same way.
   - A name that ends in U+202E turns the digits round too. Kitchen's "10 points" is then drawn as "stniop 01", and a prerequisite's £15,000 as "000,51£".

### For the owner to decide
1. **A newcomer's address can look just like a relative's.** By a direct call, someone joins as "Ann" at `ann@example.com` with a Cyrillic а (U+0430) in "example", and asks to join the farm. The builder sees the same name and address as Ann's, beside "Let in". They need the house's link and a mailbox at that lookalike domain.
2. **A prerequisite that's typed but not picked is dropped with no warning.** Add a job, type "Scaffolding" in "Has to come after", and click Save without pressing Enter or clicking the suggestion. The job is saved as needing nothing, so the plan can fund it without the scaffolding.
3. **An invitation stops its addressee from creating an account.** Once staff have invited an address, joining with it is refused, and "Forgot your password?" sends nothing. If the link is lost or has expired, they're told to ask to be invited again, but a builder can't do that, and nothing says who the staff are.
4. **Nobody can correct their name or address, or delete their account.** A name that's mistyped on joining, or by the staff who invite them, stays on every plan. A builder can't hand a house to a new account either.

## 2027-01-08, of 40b4906 (the contingency)
One small bug. I found none in the money, in who may do what, or in what's saved. "The farm" is the house in src/farm.tests: a budget of £30,000, and a plan of Scaffolding, Roof and Walls.

### What I tried
- **On the built server:** the contingency's edges, and 12,000 random steps in 60 houses against a model written for this review. Also a stranger, a repeated call, eight bookings at once, a kill and restart, and a house saved before the contingency. With 60 jobs and 24 relatives, a plan or a booking took under 0.1 s.
- **In Chromium:** trial budgets up to £100,000,000, oddly typed amounts, double clicks, undoing a removal, forms overtaken by another device, and a restart under an open confirmation. Also a phone's width, and printing to an A4 PDF.
- **Not tried:** password resets, the staff's screens, disabled accounts and other browsers.

### Bugs
1. **Two jobs can have names that look the same.**
   - Input: on the farm, add a job named "Roof" followed by U+FFFC, which can come with text that's pasted from beside a picture. U+FFF9, U+FFFA, U+FFFB and U+2800 do the same, and so does renaming a job.
   - Right answer: "There's already a job called…", as for "Roof" and U+200B. NOTES.md rules out names that differ only in invisible characters, and the app itself refuses U+FFFC alone as a blank name.
   - What it did: saved each one. The jobs screen and a relative's ranking then list several jobs called "Roof".

### For the owner to decide
These follow README.md and NOTES.md, but could hurt someone.

1. **After a booking, one relative can outvote two.** With £20,000, Ann ranks Kitchen (£10,000), Roof, Drains (£5,000 each) and Walls (£10,000). Roof and Drains are booked. Cy and Di then join, and both put Walls over Kitchen. Everyone has finished, but Kitchen wins by 10 points to 8, since only Ann's answers place the booked projects. If she starts over and again prefers Kitchen, Walls wins by 10 to 8. The Family screen says "Every relative has an equal say".
2. **A project can change a great deal with no notice.** On the farm, make Roof need a new £9,000 preparation, and describe it as "only the porch roof". It's still funded on the old answers, Walls drops out, and nobody is told. Marking Roof as preparation takes it out of the plan, also with no notice.
3. **Removing a rewritten project ends its notice, but not what was inferred through it.** Ann puts A over X. The builder renames X to Y and adds B, and she puts Y over B. Once Y is removed, A is funded over B, though she never compared them, isn't asked to, and has no notice.
4. **An overrun drops a project while the contingency is untouched.** On the farm at 10%, book Roof and give it an actual cost of £19,001. Walls drops out for want of £1, with all £3,000 still set aside and no warning. At £27,000, the whole contingency goes. These are the two open questions in NOTES.md.
5. **A real bill that's over the budget can't be recorded.** With Roof booked, an actual cost of £27,001 is refused. The plan goes on showing the quote, and money left, until the builder raises the budget.
6. **A booked project's "Changed since…" mark can't be accepted.** Reprice Roof, and book it before anyone has kept their answers. The plan names all three relatives, but their Choose screens no longer offer "Keep my answers".

Two that the owner has already decided still hold: removing Ann swaps Roof for Kitchen in the farm's plan, and 24 people who are only waiting fill a house.
