# Roof or Kitchen First

A renovation planner for a family and its builder. The builder lists a house's jobs, their costs, what has to come first, and the budget. Each relative answers either-or questions, which the app turns into their ranking. It adds up the rankings by points, and funds projects from the top down, skipping any that won't fit. Everyone sees the plan, the money left and what they disagree about most, and can try what another budget would buy.

The builder can set a **contingency** of up to 50% beside the budget. The plan sets that aside for surprises and is funded from the rest, so "Money left" doesn't count it. Only booked work can use it, and the plan then says how much has gone. An **overrun,** which is all the actual costs less their quotes, comes out of it first. Otherwise it's only used once the booked work costs more than the rest of the budget.

Once work is agreed, the builder **books** it, from the plan or the jobs screen. Booked work is paid for first, and stays in the plan whatever anyone answers, until the builder cancels it. A job that isn't in the plan can be booked as essential, with a reason that the whole house sees. **Update…** on a booked job gives its actual cost, marks it done or cancels it. Booked projects leave the family's questions and rankings.

A project that nobody has compared yet comes last, and gets only what's left unless a funded project needs it. If a project's name or own cost changes after someone has answered about it, their answers still count, but the plan says so until they keep those answers or ask to be asked again. **No other change gives a notice,** such as one to a description, a prerequisite, a prerequisite's cost, an actual cost, the contingency or the currency. Nor do answers that the first release saved.

Two jobs can't be given names that differ only in case, spacing or invisible characters. **Letters of different alphabets count as different, however alike they look,** so "Roof" can be listed beside a "Roof" that's spelled with a Cyrillic о.

**The family trusts the builder with who votes, and with what's essential.** The builder alone lets people in and removes them, and so could remove a relative who disagrees or let in a second account. An essential booking needs nobody's agreement. A house has room for 25 people, and **those who are waiting to be let in count toward the 25.**

## Starting it

    stet run --watch    # serves it at http://127.0.0.1:8081, and needs Node 22.15 or later

It needs no settings or data, and prints the mail that it would send. Create an account, choose **Start a house**, and add jobs or take the typical ones. Then send the link on the **Family** screen to each relative, and let them in when they ask. To play a relative yourself, make a second account in a private window.

    stet prove --thorough
    stet test --thorough --scripts    # This also needs Chromium and Python 3.

[NOTES.md](NOTES.md) has the rules, and what was decided where the spec is silent. [REVIEWS.md](REVIEWS.md) has what reviews have found.

## What's proved

**Funding,** for any jobs, ranking and contingency, and any budget that covers the booked work (share/funding.stet and share/contingency.stet):
- Every booked job is in the plan, at its actual cost if it has one, and otherwise at its quote.
- The plan never costs more than the budget. Its cost, what's set aside and the money left add up to the budget, and none is below 0.
- What's set aside is the contingency's percentage of the budget, rounded up, less any overrun, so at 0% it's nothing. Only booked work can eat further into it, and then no money is left and none is spent on anything else.
- For the same ranking, a rise in the actual costs that's no more than what's set aside comes out of that, and changes neither which jobs are in the plan nor the money left. That's from any point at which the actual costs aren't, in all, under their quotes.
- Each job in the plan comes after all its prerequisites, and none is listed or paid for twice.
- After the booked work and the contingency, projects take turns from the top of the ranking down. Each is funded if the remaining money covers it and its unpaid prerequisites, and is skipped otherwise.
- Nothing else gets into the plan, and no skipped project could be added with the money left.

**Points** (src/tally.stet):
- A relative gives a project two points for each that they put below it, and one for each that's unsettled. So everyone who has answered hands out the same number. **That includes points for booked projects,** which nobody is asked about any more. Someone who ranked those before they were booked can therefore count for more, among the rest, than someone who didn't.
- A project's best and worst place for a relative come from how many projects they put above and below it.
- The ranking has each project once. Those that somebody has compared come first, by points, and the rest follow. Ties, and the rest, go cheapest first and then in the order that they were entered.
- The ranking that's shown leaves out the booked projects, and counts places without them. The others keep their points, and booking never changes their order.
- Of two projects, one that every voter prefers gets more points.
- A new project that nobody has answered about never pushes a compared project out of the plan, whatever it costs or needs (src/plan.stet).

**Booking** (src/bookings.stet, src/plan.stet and `save_house` in src/state.stet):
- Booking a job books its prerequisites too, and changes nothing else in the house. It books exactly the jobs that the builder confirmed, at the names and prices that they saw.
- Booking jobs that are in the plan changes neither which jobs are in it, nor what's set aside, nor the money left, whatever has been answered.
- Short of deleting the house, nothing removes a booked job or alters its name, kind, prerequisites or quote. Only cancelling unbooks a job. It unbooks no other, and is refused while the job is marked done.

**The plan that the server sends** (src/plan.stet):
- Everyone who has been let in can get it, as can the builder. It follows the rules above, from the house's saved jobs, budget and contingency. Until somebody has answered, no project takes a turn, unless it's the only unbooked one.
- It counts each relative whose answers settle some pair of the listed projects, once and by their own saved answers. It counts nobody else.
- For each of them, it lists exactly the projects whose name or cost isn't what they answered about, with the oldest name and cost that differ.
- Its disagreements are the three widest, or all of them if there are fewer, with the widest first. Each is the most places by which two relatives' rankings are sure to be apart.

**Questions and answers** (src/answers.stet, src/questions.stet and src/preferences.stet):
- The question that a relative is sent is about two of the house's unbooked projects, and no chain of their saved answers settles it. It lists each one's unbooked prerequisites. There's always a question while any such pair is unsettled, and no preference is made up.
- An answer is refused if a job in the question has changed or been booked, or if it contradicts the relative's other answers. Otherwise it's saved with the names and costs that they saw, unless their other answers already imply it.
- A relative is sent each unbooked project whose name or cost isn't what they answered about, whether or not they're counted or have finished (src/changes.stet).
- "Keep my answers" is refused if the project is off the list, or its name or cost isn't what they saw. Otherwise it saves that name and cost with their answers about it, and changes nothing else in those.
- The server always lets a relative take back one answer, all those about one project, or all of them, and takes back no others. That "Undo" picks their latest is only tested. The page offers Undo, Rethink and Start over only while two or more projects are unbooked, and has no way to rethink a booked one.
- Withdrawing a request to join leaves that person's answers as they were. The builder can turn away anyone who is waiting, and that never removes a relative (src/family.stet).

**Every change that the server can make,** including one that's added later (src/state.stet):
- Only a house's builder changes its costs, jobs, bookings, budget and contingency, lets people in, or removes someone else. Nobody takes the builder's place.
- A relative's saved answers, and the names and costs that they've accepted, are changed by nobody else, and by nobody at all while they're outside the house, unless the whole house is deleted.
- A deleted house leaves no people or answers, and nobody joins a house that doesn't exist.

**Job ids** (`save_house` in src/state.stet, and src/jobs.stet): a house has at most 60 jobs, and an added job never gets an earlier one's id, so it can't inherit that job's answers. The compiler lets a house's row be written only by `save_house`, or as the house is started with no jobs.

**Privacy** (src/privacy.stet, src/access.stet and src/family.stet):
- Someone who is a stranger, is waiting, has left or was removed gets a fixed refusal from every call about that house, apart from reading its invitation, asking to join and withdrawing. The replies to those three don't depend on its jobs, money or answers. This covers the calls that privacy.stet lists, which today are all those that take a house's id.
- The list of people that a relative gets has no email address, and nobody who is waiting.
- The compiler lets nothing open a house's private rows but the test of who is in it, and the code that reads its name.

### Where the proofs stop
- They end at what an export returns. Nothing is proved about signing in, sending a reply or the screens.
- They start from the saved house. That it has the budget, contingency, costs and prerequisites that the builder entered is only tested, apart from a new job's name and cost.
- The rules that compare a plan before and after are proved of the ranking and the funding for a new project and for a booking, and of the funding alone for an overrun. That "Add a job", "Book it" and giving an actual cost change the house in just the way that those assume is only tested, and so is that an actual cost reorders no ranking.
- An answer holds only the two projects' ids, names and costs. So the builder can still change what one involves or needs, remove it or mark it as preparation, with no notice.
- They're about the store's rows. What's deleted from those stays in backups, and for a while in the log on disk.
- They cover the calls that return, and not one that panics or runs out of time.
- They trust Stet's store, and say nothing of rows that another release saved.

## What's checked on every save
That no job comes before itself or needs one that's missing, that the booked work fits the budget, that all that a booked job needs is booked and all that a done job needs is done, that nobody's answers contradict each other, that amounts, the contingency and texts are within their limits, and that only staff set someone else's name.

## What's only tested
- That the screens show what they're sent, including each notice and mark, and give `fund` the right figures for a trial budget. Also the sums that they do themselves: the split of the plan's cost into done, booked and planned, how much of the contingency has been used, the differences from quotes, and a trial's shortfall.
- That every name and reason fits a phone that's 375 pixels wide, that the plan's figures stand in even columns there, and that booked work and the contingency print, in Chromium.
- That a job outside the plan needs a visible reason, what a confirmation says it pushes out or takes from the contingency, and that a booking or a cancellation is accepted when it should be.
- That giving an actual cost, marking a job done, adding, editing, removing and putting back a job, changing the budget or the contingency, and joining, withdrawing and leaving do what was asked, and are accepted when they should be. src/model.tests compares the whole server with a plain model on generated steps.
- That no name, description or reason changes the order of the text around it. src/screens/directions.tests walks the screens and the refusals, and test/reading_order.py checks where Chromium draws each character of the plan's lines and the People screen's. One notice of Stet's own is left out: the one that quotes your own unsaved typing after a reload, where an override can move the closing quotation mark.
- That the job form saves nothing while a prerequisite is typed but not picked.
- That jobs have different names, that each new name has something visible in it, and the limits on people and houses.
- That answers with no names and costs still count, and that rows with an invisible name, or with two jobs whose names look the same, can still be read and renamed.
- The name beside each relative's ranking, the count of pairs settled, the list of who has yet to start, the order of equally wide disagreements, and how few questions it takes. Also that a place's range is just the places that the relative could still end up giving.
- That nothing of a house leaks through any other call, such as the list of someone's houses or another house's plan, and that no reply to a relative shows that someone is waiting. (With a second account, they can find out that a house is full.) src/access.tests plays each scene in two worlds and compares the replies. It doesn't compare timing or mail.
- Screens that are out of date, people acting at once, lost replies, crashes and restarts.
- The largest house, with 60 jobs and 24 relatives, on the built server. Its plan takes about 0.2 seconds, even with every project changed, or 0.5 if a script has had each relative answer every pair. A booking works out the plan too, and the server's other changes wait that long for it.

## Finding your way

- share/ has the job list, the contingency, the funding and the way that typed text is shown, which the server and the page both run.
- src/ is the server. state.stet has what's saved and its rules, access.stet says who may do what, and changes.stet finds what has changed since an answer. houses, family, jobs, bookings, answers and plan export what the page calls. privacy.stet is only there to be proved.
- site/src/ is the page, which starts in app.stet. Its tests are in src/screens/.
- Anyone can create an account, with a code that's mailed to them. The site's staff and admins only look after accounts, and have no say in a house. Staff invite and disable members. Admins also give roles, and can demote or disable each other.

The page uses Stet's look, data table, dialogs, toasts, menus, tooltips, shortcuts and MultiSelect. It leaves out sortable, since a ranking comes from answers and isn't dragged into order; tabs, since each screen has an address of its own; and tree_view, since a shared prerequisite has several parents.

## Putting it online
Stet's pages are experimental, and `stet doc KNOWN.pages` lists their known bugs.

For a hosting service, run `stet release --verify --target x86_64-linux-gnu` and then `stet deploy docker`, which adds a Dockerfile and out/backup. Ship everything in out/, and give it these settings. `stet doc DEPLOY BACKUPS` has the rest. Back up before upgrading, since an earlier release won't start on the answers or houses that this one has saved.
- HOST=0.0.0.0 serves other machines, and PORT is 8080 by default. HOSTS lists the names that people call it by, separated by commas, such as notes.example.com or a router's nas.lan or nas.fritz.box. The server refuses any other, apart from an address or a local name such as localhost.
- STET_BEHIND_PROXY=https says that a proxy in front of it handles TLS. With no proxy, as on a local network, set it to `none`. Passwords and cookies then travel unencrypted.
- DATA is the folder that it saves in, which has to be on a disk that lasts. After the first start, set DATA_THERE=1, so that it won't start empty if that disk is missing. Back it up with `out/backup --from FOLDER --to NEW_FOLDER`, and never with cp.
- ADMIN_EMAIL and ADMIN_PASSWORD add an admin. Use an address that's yours, since its mail can reset the password. If no admin can sign in, a new address adds another.
- SMTP is the mail relay's HOST:PORT, and SMTP_LOGIN is user:password@HOST if it needs a login. MAIL_FROM is the sender's address, and SITE_URL is where a mail's links lead.
