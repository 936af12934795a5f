// Registering and listing the city's manholes.
import server/scenarios { Peers, anonymous, kill, start }
import ../main { with_server }
import ./helpers/api {
  NewManhole, accepted_rows, hire, log_in, post_manholes, register, survey, verdicts_on,
}
import ./helpers/city { expect_pipe_from_a, from_a_to, on_the_street, street }
import ./helpers/terrain { Terrain, sloping }

with scenarios, Peers = Terrain { height_at: sloping }

test "manholes are registered once, and survive a crash" {
  with_server(() => {
    admin = log_in("admin")
    expect post_manholes(anonymous(), street).status() == 401
    expect post_manholes(admin, street).int_at("added") == 3

    kill()
    start([])
    expect post_manholes(admin, street).int_at("added") == 0
  })
}

test "a list that moves a manhole, or has a bad position, adds nothing" {
  with_server(() => {
    admin = log_in("admin")
    moved: List<NewManhole> = [("A", "0", "0"), ("A", "1", "0")]
    expect post_manholes(admin, moved).status() == 409
    expect post_manholes(admin, [("A", "1e9", "0")]).status() == 400
    expect post_manholes(admin, street).int_at("added") == 3
  })
}

test "manholes can be listed and looked up" {
  with_server(() => {
    (crew, admin) = (hire("cy", "crew"), log_in("admin"))
    register(admin, street)
    register(admin, [("MH-12/3", "-0.5", "7.125")])
    expect crew.get("/manholes").int_at("manholes.size") == 4
    expect crew.get("/manholes?status=proposed").int_at("manholes.size") == 0
    expect crew.get("/manholes/MH-12%2F3").body
      == `{"id":"MH-12/3","x":-0.500,"y":7.125,"status":"existing","reviewed_by":"`
        + "{admin.get("/members").text_at("members.0.id")}\"}"
    expect crew.get("/manholes/Z").status() == 404
  })
}

test "a manhole that's registered beside another can get a pipe recorded twice" {
  on_the_street((crew, reviewer) => {
    file = survey([from_a_to("50.4", "0")])
    expect verdicts_on(crew, "one", file) == ["accepted"]
    register(reviewer, [("E", "50.4", "0")])
    expect verdicts_on(crew, "two", file) == ["accepted"]

    expect_pipe_from_a(crew, "one", 2, "B")
    expect_pipe_from_a(crew, "two", 2, "E")
    expect accepted_rows(crew) == ["one/2", "two/2"]
  })
}
