# Roof or Kitchen First

A renovation planner for a family and its builder. The builder lists a house's jobs, their costs, what has to come first, and the budget. Each relative answers either-or questions, which the app turns into their ranking. It adds up the rankings by points, and funds projects from the top down, skipping any that won't fit. Everyone sees the plan, the money left and what they disagree about most, and can try what another budget would buy.

## Starting it

    stet run --watch    # serves it at http://127.0.0.1:8081, and needs Node 22.15 or later

It needs no settings or data, and prints the mail that it would send. Create an account, choose **Start a house**, and add jobs or take the typical ones. Then send the link on the **Family** screen to each relative, and let them in when they ask. To play a relative yourself, make a second account in a private window.

    stet prove --thorough
    stet test --thorough --scripts    # This also needs Chromium and Python 3.

[NOTES.md](NOTES.md) has the rules, and what was decided where the spec is silent.

## What's proved

For any jobs, ranking and budget (share/funding.stet):
- The plan never costs more than the budget, and its cost and the money left add up to that budget.
- No job is in the plan without its prerequisites, and none is listed or paid for twice.
- A project is left out only if there's no way to add it to the plan within the budget.
- Nothing is paid for unless it was ranked, or something in the plan needs it.

For any answers (src/questions.stet, src/preferences.stet and src/tally.stet):
- The next question is never one that a chain of the person's answers has already settled. The questions stop only when every pair is settled, and no preference is made up.
- Of two projects, one that every relative who has answered prefers gets more points, and the family's ranking is in order of points.

For every change that the server can make (src/state.stet):
- Only a house's builder changes its costs, jobs and budget, lets people in, or removes someone else. Nobody takes the builder's place.
- A relative's answers are changed by nobody else, unless the whole house is deleted.

These are checked on every save, and not proved: that no job comes before itself or needs one that's missing, that nobody's answers contradict each other, and that a deleted house leaves no people or answers.

## What's only tested

- That the queries give the proved functions the right jobs and answers, and that the screens show the results correctly. Nothing about the screens is proved.
- That the plan is exactly what going down the ranking gives, and that its order of work can be followed. It's compared with a plain model.
- The number of points, the tie-break, the disagreements, and how few questions it takes.
- That outsiders learn nothing of a house but its name and its builder's. The test for who is in a house is proved, and the compiler lets nothing but that and the joining link open its private rows. But that no reply leaks is only tested.
- Screens that are out of date, people acting at once, lost replies, crashes and restarts.
- The largest house, with 60 jobs and 24 relatives, on the built server. Its plan takes about 0.2 seconds.

## Finding your way

- share/ has the job list and the funding, which the server and the page both run.
- src/ is the server. state.stet has what's saved and its rules, and access.stet says who may do what. houses, family, jobs, answers and plan export what the page calls.
- site/src/ is the page, which starts in app.stet. Its tests are in src/screens/.
- Anyone can create an account, with a code that's mailed to them. The site's staff and admins only look after accounts, and have no say in a house. Staff invite and disable members. Admins also give roles, and can demote or disable each other.

The page uses Stet's look, data table, dialogs, toasts, menus, tooltips, shortcuts and MultiSelect. It leaves out sortable, since a ranking comes from answers and isn't dragged into order; tabs, since each screen has an address of its own; and tree_view, since a shared prerequisite has several parents.

## Putting it online
Stet's pages are experimental, and `stet doc KNOWN.pages` lists their known bugs.

For a hosting service, run `stet release --verify --target x86_64-linux-gnu` and then `stet deploy docker`, which adds a Dockerfile and out/backup. Ship everything in out/, and give it these settings. `stet doc DEPLOY BACKUPS` has the rest.
- HOST=0.0.0.0 serves other machines, and PORT is 8080 by default. HOSTS lists the names that people call it by, separated by commas, such as notes.example.com or a router's nas.lan or nas.fritz.box. The server refuses any other, apart from an address or a local name such as localhost.
- STET_BEHIND_PROXY=https says that a proxy in front of it handles TLS. With no proxy, as on a local network, set it to `none`. Passwords and cookies then travel unencrypted.
- DATA is the folder that it saves in, which has to be on a disk that lasts. After the first start, set DATA_THERE=1, so that it won't start empty if that disk is missing. Back it up with `out/backup --from FOLDER --to NEW_FOLDER`, and never with cp.
- ADMIN_EMAIL and ADMIN_PASSWORD add an admin. Use an address that's yours, since its mail can reset the password. If no admin can sign in, a new address adds another.
- SMTP is the mail relay's HOST:PORT, and SMTP_LOGIN is user:password@HOST if it needs a login. MAIL_FROM is the sender's address, and SITE_URL is where a mail's links lead.
