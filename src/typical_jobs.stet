// What an old farmhouse usually needs, for a builder to start from.
import ../share/job_list { Job }

const scaffolding = 1
const rewiring = 2
const drains = 3
const roof = 4
const windows = 7

pub const typical_jobs: List<Job> = [
  Job { id: scaffolding, title: "Scaffolding", cost: 3_800, kind: :preparation },
  Job { id: rewiring, title: "Rewiring", cost: 7_500, kind: :preparation, area: :electrics },
  Job {
    id: drains,
    title: "Septic tank and drains",
    cost: 6_200,
    kind: :preparation,
    area: :plumbing,
  },
  Job {
    id: roof,
    title: "Re-slate the roof",
    cost: 21_000,
    needs: [scaffolding],
    area: :roof,
    note: "New battens and felt, reusing the sound slates. No more buckets on the landing.",
  },
  Job {
    id: 5,
    title: "Farmhouse kitchen",
    cost: 18_500,
    needs: [rewiring, drains],
    area: :kitchen,
    note: "Knock through to the dairy, with a range and a table for ten.",
  },
  Job {
    id: 6,
    title: "Upstairs bathroom",
    cost: 8_900,
    needs: [drains],
    area: :bathroom,
    note: "A bath and a shower in the box room.",
  },
  Job {
    id: windows,
    title: "Restore the sash windows",
    cost: 9_600,
    needs: [scaffolding],
    area: :windows,
    note: "Cut out the rot, seal the drafts and fit slim double glazing.",
  },
  Job {
    id: 8,
    title: "Heat pump",
    cost: 12_400,
    needs: [rewiring, windows],
    area: :heating,
    note: "Replaces the oil boiler, with larger radiators throughout.",
  },
  Job {
    id: 9,
    title: "Attic bedroom",
    cost: 16_000,
    needs: [rewiring, roof],
    area: :bedroom,
    note: "A proper stair and two skylights, with room for four bunks.",
  },
  Job {
    id: 10,
    title: "Open up the inglenook",
    cost: 3_400,
    area: :living,
    note: "Line the flue and fit a wood stove.",
  },
  Job {
    id: 11,
    title: "Orchard terrace",
    cost: 4_700,
    area: :outside,
    note: "Relay the old yard's flagstones where the evening sun falls.",
  },
]
