// Lists that are sent a page at a time.
import server/scenarios { Peers }
import ./helpers/api { retire, survey, verdicts_on }
import ./helpers/city { on_the_street, s1_at }
import ./helpers/terrain { Terrain }

with scenarios, Peers = Terrain {}

test "every list takes a limit from 1 to 1,000" {
  on_the_street((crew, reviewer) => {
    id = "e".repeat(100)
    expect verdicts_on(crew, id, survey([s1_at("98.5")])) == ["accepted"]
    expect retire(reviewer, id, note: "n".repeat(1_000)).status() == 200

    lists = ["/uploads?", "/manholes?", "/segments?status=retired&", "/uploads/{id}/segments?"]
    for list in lists {
      for (limit, status) in [(0, 400), (1, 200), (1_000, 200), (1_001, 400)] {
        expect crew.get("{list}limit={limit}").status() == status
      }
    }
  })
}
