# Notes

## Open questions about the spec
Each has the answer that the app gives today.

- **Should answers outlast a job's being rewritten?** They do, so that mending a name or a price costs nobody their answers. But a builder can turn "Kitchen, £14,000" into "Swimming pool, £30,000", and whoever put the kitchen first is then shown, and counted, as putting the pool first. The alternative is to tell each relative what has changed, or ask them again.
- **May a project be funded before anyone has been asked about it?** Yes. A new one starts with middling points, so it can push out one that the family chose, until they answer again. The alternative is to rank it last until then.
- **Should the builder alone decide who votes?** They do. So a builder can sway the plan by removing a relative who disagrees, or by letting in a second account of their own, and only the list of people shows it. The alternative is for a relative to look after that list.
- **Should people who are waiting fill a house?** They do. Anyone who has the link can make 24 accounts and keep the family out, and can ask again when turned away. The alternative is a link that the builder can replace.
- **Should removed jobs count toward the 60?** They do. At the limit, a builder's only way to list something new is to rewrite an old job, which keeps its answers. The alternative is deleting a job for good.
- **What does disabling an account do to its houses?** Nothing. A disabled relative's answers still count, and nobody can change or delete a disabled builder's house. The alternative is to drop those answers, and let a house be handed over.
- **May someone who was removed erase their answers?** Not until they're let back in, though nobody is shown those meanwhile. The alternative is a button for it on the screen for joining.
- **Who is "the builder"?** Whoever starts a house. One server holds many houses, and a person can be the builder of one and a relative in another. A builder has no vote in their own house.
- **Do half-finished answers count?** Yes, or adding one job would wipe out the plan until everyone had answered again. Each pair of projects is worth two points to each relative: both go to the one that they prefer, or one to each while they haven't settled it.
- **Is a ranking secret from the family?** No. The brief has everyone see what they disagree about, which is of little use without names. The question screen says so.
- **Is preparatory work ranked?** No. Nobody wants scaffolding for its own sake, so a job that's marked as preparation is only funded when a funded job needs it. A project can be another's prerequisite too, and is then funded with it, however few points it has.
- **What breaks a tie on points?** The job with the lower cost of its own goes first, and then the one that was entered first.

## Rules that must always hold
Who may see and do what:

| Person | May see | May do |
|-|-|-|
| A visitor | Nothing | Create an account, and sign in |
| Anyone who is signed in | The name of a house and of its builder, if they have its link | Start a house, and ask to join one |
| A relative who has been let in | The house's jobs, costs, budget, plan, people and rankings | Give and take back their own answers, and leave |
| The house's builder | The same, and the email address of each person who has asked to join | Change the jobs, costs and budget, let people in, remove them, and delete the house |
| The site's staff and admins | Everyone's name and email address, but no house that they aren't in | Invite and disable accounts |

The plan:
- The plan never costs more than the budget.
- No job is in the plan without everything that has to come before it.
- Work that several jobs need is paid for once.
- Projects are funded from the most points down, and one is skipped only if it won't fit, together with the unpaid work that it needs.
- No job has to come before itself, or needs a job that isn't on the list.

The questions:
- Nobody is asked a comparison that their earlier answers imply.
- Nobody's answers contradict each other.
- Every relative who has answered hands out the same number of points.

Changes:
- Relatives can change only their own answers, and nobody else can change them, short of deleting the house.
- The answers of someone who has been removed stay as they are until they're back.
- Only the builder changes costs, jobs and the budget.
- Only the builder lets someone in, and a house always keeps its one builder.
- A job's id is never given to another job, since answers refer to it.
- A deleted house leaves no people or answers behind.
- Nobody outside a house learns its jobs, money or answers. That includes someone who is waiting, has left or was removed.

## Other rules
- Money is in whole pounds, euros or dollars, up to 100,000,000. Changing the currency converts nothing.
- A house has at most 60 jobs, counting removed ones, and 25 people, counting those who are waiting. A person is in at most 100 houses.
- Two jobs on a list can't have the same name, or names that differ only in case, in the width of a space or in invisible characters.
- A job can't be removed while another needs it. A removed job can be put back, once what it needs is on the list.
- Answers about a job outlast its being renamed, repriced, removed or marked as preparation. So someone who put the roof over the porch, and the porch over the kitchen, isn't asked about the roof and the kitchen when the porch goes.
- An answer is refused if either job has changed since the question was shown.
- Nothing is funded until somebody has answered, unless there's only one project, and so nothing to ask.
- A relative counts as having answered only while their answers settle some pair of the projects that are now on the list.
- Only the builder sees who is waiting to join.
- A disagreement is the number of places between the relatives who put a project highest and lowest. For someone who hasn't finished, only the gap that's certain counts. The three widest are shown, and a tie goes to the project that's higher in the family's ranking.
- A relative who leaves takes their answers with them. The answers of one whom the builder removes stop counting, and count again if they're let back in. Withdrawing a request to join deletes nothing.
- A relative changes their mind by undoing their latest answers, taking back all of those about one project, or starting over. An answer that contradicts their others is refused.
- A trial budget stays in that person's page, and isn't saved.
