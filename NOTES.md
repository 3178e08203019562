# Notes

## Open questions about the spec
None. What the owner has decided is at the end.

## Rules that must always hold
Who may see and do what:

| Person | May see | May do |
|-|-|-|
| A visitor | Nothing | Create an account, and sign in |
| Anyone who is signed in | The name of a house and of its builder, if they have its link | Start a house, and ask to join one |
| A relative who has been let in | The house's jobs, costs, bookings, budget, contingency, plan, people and rankings | Give, keep and take back their own answers, and leave |
| The house's builder | The same, and the email address of each person who has asked to join | Change the jobs, costs, bookings, budget and contingency, let people in, remove them, and delete the house |
| The site's staff and admins | Everyone's name and email address, but no house that they aren't in | Invite and disable accounts |

The plan:
- The plan never costs more than the budget.
- The figures that split the budget on the plan add up to the budget, and none is below 0.
- Nothing but booked work is ever paid for from the contingency.
- An overrun that the contingency covers changes neither which jobs are in the plan nor the money left.
- With a contingency of 0, the plan is funded from the whole budget, and shows no contingency.
- No job is in the plan without everything that has to come before it.
- Work that several jobs need is paid for once.
- Booked work stays in the plan until the builder cancels it, whatever anyone answers.
- Booked work is paid for first. The other projects are funded from the top of the family's ranking down, and one is skipped only if it won't fit outside the contingency, together with the unpaid work that it needs.
- Booking a job that's in the plan changes neither which jobs are in it, nor the contingency, nor the money left.
- Adding a project never pushes a compared project out of the plan.
- A relative's answers never count for a project under a name or cost that they haven't accepted, unless the plan says so. Answers that were saved without names and costs, by the first release, are excepted. A booked job's cost here is its quote.
- No job has to come before itself, or needs a job that isn't on the list.
- All that a booked job needs is booked, and all that a done job needs is done.

The questions:
- Nobody is asked a comparison that their earlier answers imply.
- Nobody's answers contradict each other.
- Every relative who has answered hands out the same number of points.

Names:
- Nothing that someone types changes how the text around it reads.

Changes:
- Only a relative can give, keep or take back their own answers. Nobody else can change them, short of deleting the house.
- The answers of someone who has been removed stay as they are until they're back.
- Only the builder changes costs, jobs, the budget and the contingency.
- Only the builder books, cancels, marks done or gives an actual cost.
- A booked job stays on the list, with the same name, kind, prerequisites and quote.
- No change puts the booked work over the budget.
- Only the builder lets someone in, and a house always keeps its one builder.
- A job's id is never given to another job, since answers refer to it.
- A deleted house leaves no people or answers behind.
- Nobody outside a house learns its jobs, money or answers. That includes someone who is waiting, has left or was removed.

## Other rules
- Money is in whole pounds, euros or dollars, up to 100,000,000. Changing the currency converts nothing.
- A house has at most 60 jobs, counting removed ones, and 25 people, counting those who are waiting. A person is in at most 100 houses.
- The name of a job, a house or a person has to have something visible in it. One that was saved without still loads, and such a job can be put back, but an edit of that job or of that house's budget has to give it a name.
- A name, a description or a reason is saved as it was typed, and shown without any of Unicode's direction overrides, embeddings or isolates. It runs in the direction of its first letter or direction mark, so Hebrew and Arabic read from right to left. An email address always runs from left to right.
- Every name wraps or is shortened to fit a phone that's 375 pixels wide. On a phone, the plan's figures stand in two even columns.
- Two jobs on a list can't have the same name, or names that differ only in case, in the width of a space or in invisible characters. Those are the ones that can't make a name on their own, and one that can leave a gap, such as U+2800, may also stand for a space. A pair that's already listed stays, and either job can be edited under the name that it has. Once one is removed, it can't be put back until the other is renamed or removed.
- While "Has to come after" holds text that hasn't been picked, Save saves nothing, keeps the form as it is, and says to pick a job or clear the text. That goes for a job's whole name too, but not for spaces alone.
- A job can't be removed while another needs it. A removed job can be put back, once what it needs is on the list.
- Answers about a job outlast its being renamed, repriced, removed or marked as preparation. So someone who put the roof over the porch, and the porch over the kitchen, isn't asked about the roof and the kitchen when the porch goes.
- An answer is refused if either job has changed or been booked since the question was shown, or its other work has.
- Until somebody has answered, a project gets a turn only if it's the only unbooked one, so that there's nothing to ask.
- A relative counts as having answered only while their answers settle some pair of the projects that are now on the list.
- Only the builder sees who is waiting to join. "Turn away" is refused for someone who has already been let in, and only "Remove…", which warns first, removes a relative.
- A disagreement is the number of places between the relatives who put a project highest and lowest. For someone who hasn't finished, only the gap that's certain counts. The three widest are shown, and a tie goes to the project that's higher in the family's ranking.
- A relative who leaves takes their answers with them. The answers of one whom the builder removes stop counting, and count again if they're let back in. Withdrawing a request to join deletes nothing.
- A relative changes their mind by undoing their latest answers, taking back all of those about one project, or starting over. An answer that contradicts their others is refused.
- A trial budget stays in that person's page, and isn't saved.

The contingency:
- It's a whole percentage from 0 to 50, and is 0 until the builder sets it, which they can do as they start the house. Its amount is that much of the budget, or of a trial budget, rounded up to a whole pound, euro or dollar.
- "Money left", and how short a project was, don't count it.
- The *overrun* is all the actual costs less their quotes, or 0 if they come to less. It comes out of the contingency first, and only then out of the money for the plan. Correcting or clearing an actual cost, or cancelling its booking, gives the money back. A trial budget pays it from its own contingency.
- Booked work that still doesn't fit in the rest of the budget takes the difference from the contingency too. No money is then left, so only a project that costs nothing more is funded.
- The plan gives what remains of the contingency, and says how much has been used.
- Unless the percentage is 0, the plan's figures show it, even when its amount is 0 or there's no plan yet. The budget bar has a part for whatever remains of it.
- The slider for a trial budget goes high enough to pay for every job and the contingency, up to the limit on money.

Projects that nobody has compared:
- A project is *compared* when some counted relative's answers settle it against another project that's now on the list. A removed project that's put back brings its answers with it, and so may be compared at once.
- Compared projects come first in the family's ranking, by points. The rest follow, cheapest first and then by entry, and show "Not compared yet" in place of points. Trial budgets use the same order.
- They still take their turn at what's left, are funded as prerequisites, and count as unsettled in the other projects' points.
- Before any answer, a house's only unbooked project has nothing to be compared with, and shows 0 points.

Projects that changed after someone answered:
- While an unbooked project's name or own cost differs from what a relative was shown for any answer of theirs that still stands, their Choose screen gives the old name and cost beside today's, even if they have no questions. If several differ, it gives the oldest. Any difference in a name counts, even one of case. An old cost is shown in today's currency.
- Meanwhile the plan and the table of who put what where mark the project for everyone, and name that relative if they're counted. The plan gives the old name and cost, and goes on marking a project that's booked. An actual cost gives neither a notice nor a mark.
- "Keep my answers" accepts that project as shown, for that relative alone. It's refused if the name or cost has changed again, or the project has left the list. It covers answers from the first release too, so those give a notice from then on.
- "Ask me again" takes back their answers about the project, as rethinking does, but without asking first. Answering more questions clears nothing.

Booking:
- Booking a job books all that it needs. The confirmation lists the jobs that it would book, with their prices, and so leaves out those that are booked already.
- A job that isn't in the real plan can be booked only as *essential*, with a reason of up to 300 characters that has something visible in it. Only that job carries the reason, and not what's booked with it. A job that's in the plan gets none.
- An essential booking's confirmation names the projects that it pushes out of the plan, and says how much it takes from the contingency, or else says how far over the budget it is.
- A booking is refused if anything in its confirmation has changed: the jobs, their names or prices, whether the job is in the plan, what it pushes out, or what it takes from the contingency.
- A booked job's description and part of the house can still be edited, even if its name is invisible. The jobs screen offers no bin for it.
- An actual cost takes the quote's place in the plan and in every total. It can be given, corrected or cleared, even when the job is done.
- A job can be marked done once all that it needs is done, and marked not done unless a done job needs it.
- A booking can be cancelled unless the job is done or a booked job needs it. The job loses its actual cost and reason, and its prerequisites stay booked.
- A booking, a budget or an actual cost that would put the booked work over the whole budget, contingency included, is refused, saying by how much. So is clearing an actual cost, if the quote no longer fits. A trial budget that's less than the booked work gives the shortfall, and no plan.
- Once anything is booked, the plan splits the budget into done, booked, planned, any contingency and left. Its total for actual costs sets those that are under their quotes against those that are over.

Booked projects and the family:
- They leave the questions, a question's other work, the count of pairs, the rankings on screen and the disagreements. Places are counted among the unbooked projects.
- Points, who is counted and what's compared are worked out over all listed projects, so booking reorders no ranking. Someone who is counted only for answers about booked projects shows as "0 of 3 pairs", say, and not as "Not started".
- Answers about them stay saved, are in a relative's count of answers, and can still be undone. With fewer than two unbooked projects, Choose has no ranking and no Undo, as in a house with one project.

## Decided by the owner
- **Booked work may use the contingency.** It's only refused if it would be over the whole budget.
- **An overrun uses the contingency before it pushes out a project, but an essential booking pushes projects out first,** since its confirmation names them.
- **The builder is whoever starts a house.** One server holds many houses, and a person can be the builder of one and a relative in another. A builder has no vote in their own house.
- **The builder alone decides who votes.** So a builder can sway the plan by removing a relative who disagrees, or by letting in a second account of their own, and only the list of people shows it.
- **People who are waiting count toward the 25.** Anyone who has the link can fill a house with accounts, and can ask again when turned away. The link can't be replaced.
- **Removed jobs count toward the 60.** At the limit, a builder's only way to list something new is to rewrite an old job, which keeps its answers and is marked as changed.
- **Disabling an account does nothing to its houses.** A disabled relative's answers still count, and nobody can change or delete a disabled builder's house.
- **Someone who was removed can't erase their answers** until they're let back in, though nobody is shown those meanwhile.
- **Half-finished answers count.** Each pair of projects is worth two points to each relative: both go to the one that they prefer, or one to each while they haven't settled it.
- **A ranking isn't secret from the family.** The question screen says so.
- **Preparatory work isn't ranked,** and is only funded when a funded job needs it. A project can be another's prerequisite too, and is then funded with it, however few points it has.
- **A tie on points** goes to the job with the lower cost of its own, and then to the one that was entered first.
