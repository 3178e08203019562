import ./job_list { Area, Job, Kind, Note, Title }
import ./money { Money }

// All of a job that its builder can change.
pub data Details {
  title: Title,
  cost: Money,
  needs: List<Int> = [],
  kind: Kind = :project,
  area: Area = :other,
  note: Note = "",
}

pub fn Details.new(job: Job) -> Details {
  Job { title, cost, needs, kind, area, note, .. } = job
  Details { title, cost, needs, kind, area, note }
}

pub fn Details.as_job(self, id: Int) -> Job {
  Details { title, cost, needs, kind, area, note } = self
  Job { id, title, cost, needs: Set.of(needs).into_list(), kind, area, note }
}
