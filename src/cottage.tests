// A house whose Roof, Kitchen and Walls cost just its budget of £30,000. Ann, its only relative,
// has put Kitchen over Roof, and Roof over Walls.
import server/scenarios { TestClient }
import ./farm { Farm, empty_farm }

// The ids of its jobs, which aren't those that the same names have on the farm.
pub const roof = 1
pub const kitchen = 2
pub const walls = 3

// Returns the house, and Ann.
pub fn cottage() -> (Farm, TestClient) {
  farm = empty_farm()
  _ = [farm.add_job("Roof", 12_000), farm.add_job("Kitchen", 14_000), farm.add_job("Walls", 4_000)]
  ann = farm.relative("Ann")
  farm.answer_all(ann, [kitchen, roof, walls])
  (farm, ann)
}
