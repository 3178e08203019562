// A house as an earlier release may have saved it, for rows that today's exports wouldn't make.
// Tests call the exports on it directly, with no server.
import server/private_rows { Private }
import ../share/job_details { Details }
import ../share/job_list { JobList }
import ../share/money { Money }
import ./state { House, HouseName, Seat, State }

// Its id is "farm", its builder's is "bob", and its one relative's is "ann". Its jobs are numbered
// from 1, with the removed ones last.
pub fn saved_farm(
  listed: [Details],
  removed: [Details] = [],
  name: HouseName = "Farm",
  budget: Money = 5,
) -> State {
  all = listed + removed
  numbered = List.filled_by(all.size, at => all[at].as_job(at + 1))
  jobs = JobList.of(numbered[..listed.size]) else panic("each needs only earlier ones")
  house = House { name, budget, currency: :pounds, jobs, removed_jobs: numbered[listed.size..] }
  var db = State {}
  db.houses.put("farm", Private("farm", house))
  db.seats.put(("farm", "bob"), Seat { standing: :builder })
  db.seats.put(("farm", "ann"), Seat { standing: :relative })
  db
}
