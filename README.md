# Roof or Kitchen First

This is a web app in which a family and its builder plan a renovation. The builder lists a house's jobs, their costs and what has to come first. Each relative answers either-or questions, which the app turns into their ranking. It adds up the rankings by points, and funds projects from the top down, skipping any that won't fit the budget. Everyone sees the plan, the money left and what they disagree about most.

## Making a first plan

You need Stet, and Node 22.15 or later. Run this in the project's folder, and open http://127.0.0.1:8081.

    stet run --watch

It needs no settings. It sends no mail, but prints it in the terminal, so any address will do.

1. Choose **Create an account**, and join as the builder with the code from the terminal.
2. Choose **Start a house**, give it a name and a budget of 60000, and press **Start planning**.
3. Press **Use typical farmhouse jobs**.
4. Open the link from the **Family** screen in a private window. Create a second account there, as a relative, and press **Ask to join**.
5. As the builder, press **Let in**.
6. As the relative, press **Start choosing**. Always pick whichever comes first in this order: roof, kitchen, bathroom, sash windows, heat pump, attic, inglenook, terrace.
7. Press **See the family's plan**, which has this order of work.

| Job | Cost |
|-|-:|
| Scaffolding | £3,800 |
| Rewiring | £7,500 |
| Septic tank and drains | £6,200 |
| Re-slate the roof | £21,000 |
| Farmhouse kitchen | £18,500 |

The plan costs £57,000, and £3,000 is left. The inglenook was £400 short when its turn came.

## What else it does

- Anyone in the house can **try another budget**. Nobody else sees the trial, and it isn't saved.
- The builder can set aside up to 50% of the budget as a **contingency**, which only booked work can use. If the actual costs come to more than their quotes, that **overrun** comes out of it first.
- The builder **books** work once it's agreed. Booked work is paid for first, and stays in the plan whatever anyone answers. A job outside the plan can be booked as essential, with a reason that everyone sees. **Update…** on a booked job gives its actual cost, marks it done or cancels it.
- If a project's name or own cost changes after someone has answered, their answers still count. They get a notice, and the plan marks the project until they keep those answers or ask to be asked again.
- Anyone can create an account. The site's **staff** and admins only look after accounts, and have no say in a house.

## Limits

**Size**
- Amounts are whole pounds, euros or dollars, up to 100,000,000. Changing the currency converts nothing.
- A house has at most 60 jobs, counting removed ones. After that, the builder can only rewrite an old job, which keeps its answers.
- A house has at most 25 people, counting those who are waiting. Anyone who has its link can fill it, or ask again when turned away, and the link can't be replaced. A person can be in 100 houses.

**Fairness**
- The family has to trust the builder, who could remove a relative who disagrees, let in a second account, or book any job as essential.
- A ranking isn't secret from the others in the house.
- Booked projects leave the questions, but still count toward the points. So someone who ranked them earlier can count for more than someone who didn't.
- An actual cost that would put the booked work over the budget can't be recorded until the budget is raised.

**Notices**
- Only a project's name and own cost give a notice. The builder can change its description or prerequisites, remove it or mark it as preparation without one. Answers that the first release saved give none until they've been kept.
- Removing a rewritten project ends its notice, but not what was inferred through it.
- A booked project's "Changed since" mark can't be accepted.

**Names and accounts**
- Letters of different alphabets count as different, however alike they look. So two jobs can seem to have one name, and a newcomer's address can have a letter that only looks like one in a relative's.
- Someone whom staff have invited needs that invitation's link to join.
- Nobody can correct their name or address, or delete their account.
- Disabling an account does nothing to its houses. A relative's answers still count, and nobody can change or delete a disabled builder's house.
- Someone who was removed can't erase their answers until they're let back in. What's deleted stays in backups, and for a while on the server's disk.
- After a reload, Stet quotes your own unsaved typing. A direction override in that can move the closing quotation mark.

## What's proved

These hold for every input.

- **The money adds up.** The plan's cost, what's set aside and the money left make up the budget, and none is below 0. The contingency is its percentage of the budget, rounded up, and only booked work reduces it.
- **The plan can be built.** Each job follows its prerequisites, and none is listed or paid for twice. Every booked job is in it, at its actual cost if it has one.
- **The plan follows the ranking.** A project is funded just if the remaining money covers it and its unpaid prerequisites when its turn comes. Nothing else gets in but booked work.
- **The ranking follows the answers.** Each relative who has settled a pair of the projects is counted once, by their own saved answers, and hands out the same number of points. The projects that they've compared are ranked by those points, and of two, one that they all prefer gets more. The disagreements that are sent are the three widest.
- **The plan is steady.** A new project never pushes out one that somebody has compared. Booking jobs that are in the plan changes neither its jobs nor its money. For the same ranking, an overrun that the contingency covers changes neither the jobs nor the money left, provided that the actual costs weren't under their quotes before it.
- **Only open questions are asked.** Nobody is asked what their answers imply, and there's always a question while a pair of unbooked projects is open. An answer is refused if it contradicts the others, or if a job in it has changed. The server always lets a relative take back their answers.
- **Changes are reported.** A counted relative's answers never count under a name or cost that they haven't accepted, unless the plan says so. A new job never inherits another's answers.
- **A booking is firm.** It books just the jobs that the builder confirmed, at the prices that they saw. Short of deleting the house, nothing removes a booked job or alters its name, kind, prerequisites or quote. Only cancelling unbooks it, and not while it's done.
- **People change only what's theirs.** Only the builder changes a house, lets people in or removes someone else. Only a relative changes their own answers, unless the house is deleted, which leaves no people or answers.
- **A house is private.** An outsider gets a fixed refusal from every call that takes its id, apart from reading its invitation, asking to join and withdrawing. Those three don't depend on its jobs, money or answers. A relative's list of people has no email address, and nobody who is waiting.

The proofs start from the saved house, and end at what the server's code returns. They trust Stet's store, and don't cover a call that panics or runs out of time, or rows that another release saved.

Some other rules are **checked on every save**. No job comes before itself or needs one that's missing, the booked work fits the budget, and nothing is booked or done before what it needs. Nobody's answers contradict each other, amounts and texts are within their limits, and only staff set someone else's name.

## What's only tested

- The screens are only tested, including the sums that they do themselves and the figures that they pass to a trial. So is how they look on a phone, on paper and with right-to-left names, and only in Chromium.
- Adding, editing, removing and booking a job, giving its actual cost and changing the budget are tested to do what was asked, and to change the house as "the plan is steady" assumes. src/model.tests compares the server with a plain model on generated steps.
- Signing in, joining and leaving are only tested. So are the rules for names and reasons, and the limits on people and houses.
- What a booking's confirmation says it pushes out or takes from the contingency is only tested. So are the count of settled pairs, which answer Undo picks, and how few questions it takes.
- Tests check that nothing of a house leaks through any other call, though they don't compare timing or mail.
- Tests cover screens that are out of date, people acting at once, lost replies, crashes and restarts.
- The largest house, with 60 jobs and 24 relatives, is run on the built server. Its plan or a booking takes about 0.05 seconds.

These two commands check it all. The tests also need Chromium and Python 3.

    stet prove --thorough
    stet test --thorough --scripts

## Putting it online

Stet's pages are still experimental. Run `stet release`, copy all of out/ to a machine of the same kind, and start it behind a proxy that handles TLS.

    HOSTS=plan.example.com SITE_URL=https://plan.example.com STET_BEHIND_PROXY=https \
    SMTP=smtp.example.com:587 SMTP_LOGIN=user:password@smtp.example.com MAIL_FROM=plan@example.com \
    ADMIN_EMAIL=you@example.com ADMIN_PASSWORD=a-long-password DATA=planner-data out/main

- It listens on 127.0.0.1:8080. Set HOST=0.0.0.0 to serve other machines directly, and PORT for another port. HOSTS lists the names that people call it by, separated by commas.
- With no proxy, set STET_BEHIND_PROXY to `none`. Passwords and cookies then travel unencrypted.
- Nobody can join without mail. SMTP is the relay, MAIL_FROM is the sender, and SITE_URL is where a mail's links lead. Leave out SMTP_LOGIN if the relay needs no login.
- ADMIN_EMAIL and ADMIN_PASSWORD add an admin. Use an address that's yours, since its mail can reset the password. Any admin can demote or disable the others, and if none can sign in, a new address adds another.
- DATA is the folder that it saves in, which has to be on a disk that lasts. After the first start, set DATA_THERE=1, so that it won't start empty if that disk is missing.

To back it up, stop the server, copy that whole folder with `cp -a`, and start it again. Never copy it while the server runs. To restore it, stop the server and put the copy in the folder's place. Back up before upgrading, since an earlier release may not start on what a later one has saved.

## Working on it

[NOTES.md](NOTES.md) has the detailed rules, and [AGENTS.md](AGENTS.md) says where the code is and how to change it.

The page uses Stet's look, data table, dialogs, toasts, menus, tooltips, shortcuts and MultiSelect. It leaves out sortable, since a ranking comes from answers and isn't dragged into order; tabs, since each screen has an address of its own; and tree_view, since a shared prerequisite has several parents.
