import test_tabs { css }
import server/scenarios
import ../farm { farm_with_jobs }
import ../main { play }

with scenarios, test_tabs

test "a relative sees each job's cost and what it comes after" {
  play(() => {
    farm = farm_with_jobs()
    tab = farm.open(farm.relative("Ann"), "/jobs")
    expect tab.texts(css(".stats dd")) == ["£30,000", "£46,000", "4"]
    expect tab.texts(css(".job strong")) == ["Scaffolding", "Roof", "Kitchen", "Walls", "Loft"]
    expect tab.texts(css(".needs")) == ["—", "Scaffolding", "—", "Scaffolding", "Roof"]
    expect tab.texts(css(".price")) == ["£3,000", "£15,000", "£14,000", "£5,000", "£9,000"]
    expect tab.count(css("tbody button")) == 0
  })
}
