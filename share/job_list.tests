pub fn job(id: Int, cost: Money = 0, needs: List<Int> = []) -> Job {
  Job { id, title: "A job", cost, needs }
}

fn ordered_ids(jobs: List<Job>) -> List<Int>? { (try in_building_order(jobs)).map(it => it.id) }

test "a job is moved after what it needs, and the rest keep their order" {
  expect ordered_ids([job(1, needs: [3]), job(2), job(3), job(4)]) == some([2, 3, 1, 4])
  expect ordered_ids([]) == some([])
}

test "there's no order with a loop, a missing job or a repeated one" {
  expect ordered_ids([job(1, needs: [1])]) is none
  expect ordered_ids([job(1, needs: [3]), job(2, needs: [1]), job(3, needs: [2])]) is none
  expect ordered_ids([job(1, needs: [9])]) is none
  expect ordered_ids([job(1), job(1)]) is none
}

test "no list has a booked job that needs an unbooked one, or a done job that needs an undone one" {
  stages: List<Booking?> = [none, Booking {}, Booking { is_done: true }]
  (first, second) = (each(0..3), each(0..3))
  jobs = [
    Job { ..job(1), booking: stages[first] },
    Job { ..job(2, needs: [1]), booking: stages[second] },
  ]
  expect (JobList.of(jobs) is not none) == (second <= first)
}

test "prerequisites are followed all the way down, and not up" {
  jobs: JobList = [job(1), job(2), job(3, needs: [1]), job(4, needs: [3]), job(5, needs: [4, 2])]
  expect with_prerequisites(jobs, 4) == Set.of([1, 3, 4])
  expect with_prerequisites(jobs, 1) == Set.of([1])
}
