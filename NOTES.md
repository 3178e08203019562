# Notes

## Open questions about the spec
There are none. The limits that the owner knows of are in README.md.

## Rules that must always hold
Nobody may see or do more than this:

| Person | May see | May do |
|-|-|-|
| A visitor | Nothing | Create an account, and sign in |
| Anyone who is signed in, including someone who is waiting, has left or was removed | The name of a house and of its builder, if they have its link | Start a house, which makes them its builder, ask to join one, and withdraw |
| A relative who has been let in | The house's jobs, costs, bookings, budget, contingency, plan, people and rankings | Give, keep and take back their own answers, and leave |
| The house's builder, who has no vote | The same, who is waiting, and the email address of each person who has asked to join | Change the jobs, costs, budget and contingency; book, cancel, mark done and give an actual cost; let people in and remove them; and delete the house |
| The site's staff and admins | Everyone's name and email address, but no house that they aren't in | Invite and disable members. Admins also give roles, and can disable any other account |

The plan:
- Its cost, what's set aside and the money left add up to the budget, and none is below 0.
- No job is in it without everything that has to come before it, and work that several jobs need is paid for once.
- Booked work is paid for first, and stays in it until the builder cancels it. The other projects are funded from the top of the ranking down, and one is skipped only if it won't fit outside the contingency, together with the unpaid work that it needs.
- Only booked work is ever paid for from the contingency.
- The *overrun* is all the actual costs less their quotes, or 0 if they come to less. It comes out of the contingency first, and while that covers it, it changes neither which jobs are in the plan nor the money left. Correcting or clearing an actual cost, or cancelling its booking, gives the money back.
- Booking a job that's in the plan changes neither which jobs are in it, nor what's set aside, nor the money left.
- Adding a project never pushes a compared project out of it.

The answers:
- Nobody is asked a comparison that their earlier answers imply, and nobody's answers contradict each other.
- Every relative who has answered hands out the same number of points.
- Answers never count for a project under a name or cost that their relative hasn't accepted, unless the plan says so. Those that the first release saved without names and costs are excepted. A booked job's cost here is its quote.
- The answers of someone who has been removed stay as they are until they're back.

The house:
- It keeps its one builder, and once it's deleted, it leaves no people or answers behind.
- No job has to come before itself, or needs a job that isn't on the list.
- A job's id is never given to another job, since answers refer to it.
- A booked job stays on the list, with the same name, kind, prerequisites and quote.
- All that a booked job needs is booked, and all that a done job needs is done.
- No change puts the booked work over the whole budget, contingency included.
- Nothing that someone types changes how the text around it reads.

## Other rules
Names:
- The name of a job, a house or a person has to have something visible in it. One that was saved without still loads, and such a job can be put back, but an edit of that house's budget, or of that job while it's unbooked, has to give it a name.
- Two listed jobs can't have names that differ only in case, in spacing or in invisible characters. Those are the ones that can't make a name on their own, and one that can leave a gap, such as U+2800, may also stand for a space. A pair that's already listed stays, and either job can be edited under the name that it has. Once one is removed, it can't be put back until the other is renamed or removed.
- A name, a description or a reason is saved as it was typed, and shown without Unicode's direction overrides, embeddings or isolates. It runs in the direction of its first letter or direction mark. An email address always runs from left to right.
- Every name wraps or is shortened to fit a phone that's 375 pixels wide. There, the plan's figures stand in two even columns.

Jobs:
- Preparation isn't ranked, and is only funded when a funded job needs it. A project that's another's prerequisite is funded with it, however few points it has.
- A job can't be removed while another needs it. A removed job can be put back, once what it needs is on the list.
- While "Has to come after" holds text that hasn't been picked, Save saves nothing, keeps the form as it is, and says to pick a job or clear the text. That goes for a job's whole name too, but not for spaces alone.

People:
- One person can be the builder of one house and a relative in another.
- "Turn away" is refused for someone who has already been let in. Only "Remove…", which warns first, removes a relative.
- A relative who leaves takes their answers with them. Those of one who is removed aren't shown or counted until they're let back in. Withdrawing a request to join deletes nothing.

Questions:
- An answer is refused if either job, or its other work, has changed or been booked since the question was shown.
- A relative changes their mind by undoing their latest answers, taking back all of those about one unbooked project, or starting over. With fewer than two unbooked projects, Choose has no ranking and offers none of these.
- Answers about a job outlast its being renamed, repriced, booked, removed or marked as preparation, and stay in the relative's count of answers. So someone who put the roof over the porch, and the porch over the kitchen, isn't asked about the roof and the kitchen when the porch goes.

The ranking:
- Each pair of projects is worth two points to each relative. Both go to the one that they prefer, or one to each while they haven't settled it, so half-finished answers count.
- A relative is *counted* only while their answers settle some pair of the listed projects. A project is *compared* while some counted relative's answers settle it against another listed one.
- Compared projects come first, by points. The rest follow, and show "Not compared yet" in place of points. Ties, and the rest, go by their own cost, cheapest first, and then by entry.
- Until somebody is counted, no project gets a turn, unless it's the only unbooked one. That one shows 0 points.
- A disagreement is the number of places between the relatives who put a project highest and lowest. For someone who hasn't finished, only the gap that's certain counts. Of two that are as wide, the project that's higher in the ranking comes first.
- Booked projects leave a question's other work, the count of pairs, the rankings on screen and the disagreements, and places are counted without them. Points, who is counted and what's compared go by all the listed projects. So someone who has only answered about booked projects shows as "0 of 3 pairs", say, and not as "Not started".

The contingency:
- It's a whole percentage, and is 0 until the builder sets it, which they can do as they start the house. A trial budget has the same percentage, and pays any overrun from that.
- "Money left", and how short a project was, don't count it.
- Apart from an overrun, booked work only uses it once the rest of the budget has gone, so an essential booking pushes projects out first. No money is then left, and only a project that costs nothing more is funded.
- Unless the percentage is 0, the plan's figures show what remains of it, even when that's 0 or there's no plan yet, and the plan says how much has been used. The budget bar has a part for whatever remains.
- The slider for a trial budget goes high enough to pay for every job and the contingency, up to the limit on money.

Projects that changed after someone answered:
- While an unbooked project's name or own cost differs from what a relative was shown for any answer that still stands, their Choose screen gives the old name and cost beside today's, even if they have no questions. If several differ, it gives the oldest. Any difference in a name counts, even one of case. An old cost is shown in today's currency.
- The plan and the table of who put what where mark the project for everyone, even once it's booked, and name each such relative who is counted. The plan also gives the old name and cost.
- "Keep my answers" accepts that project as shown, for that relative alone. It's refused if the name or cost has changed again, or the project has left the list.
- "Ask me again" takes back their answers about the project, without asking first.

Booking:
- Booking a job books all that it needs. The confirmation lists those that aren't booked yet, with their prices.
- An essential booking's reason has up to 300 characters, and something visible in it. Only that job carries it, and not what's booked with it. A job that's in the plan gets none.
- An essential booking's confirmation names the projects that it pushes out, and says how much it takes from the contingency, or else how far over the budget it is.
- A booking is refused if anything in its confirmation has changed, including whether the job is in the plan.
- A booked job's description and part of the house can still be edited. The jobs screen offers no bin for it.
- An actual cost takes the quote's place in every total. It can be given, corrected or cleared, even when the job is done.
- A job that's done can be marked not done, unless a done job needs it.
- A booking can be cancelled unless the job is done or a booked job needs it. The job loses its actual cost and reason, and its prerequisites stay booked.
- A change that would put the booked work over the budget is told by how much, even one that clears an actual cost. A trial budget that's less than the booked work gives the shortfall, and no plan.
- Once anything is booked, the plan splits the budget into done, booked, planned, any contingency and left. Its total for actual costs sets those that are under their quotes against those that are over.
