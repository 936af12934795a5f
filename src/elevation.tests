import client
import fake_net
import tasks
import tls
import server/fakes

with fake_net.Network = fake_net.new_fake_network(fake_net.no_faults),
  Net, Dns = fake_net.FakeNet {}

const two_points = [Point { x: 1.5, y: -2 }, Point { x: 3, y: 4 }]

// Asks an upstream that gives this reply. Returns what it was sent, and the answer if there's one.
fn ask(status: Int, body: Str) -> (Text, List<Elevation?>?) {
  reply = "HTTP/1.1 {status} X\r\ncontent-length: {body.size}\r\n\r\n{body}"
  service = Service { api: web.Client { site: web.site("http://127.0.0.1:9000") } }
  with Tls = tls.Off {}, Http = client.new_pool(quiet: true) {
    tasks.all(
      () => fakes.serve_once(9000, reply),
      () => {
        _ = tasks.sleep(1ms)  // The upstream has to be listening first.
        grounds = service.ground_at(two_points) catch _ { return none }
        some(two_points.map(point => grounds.at(point) else panic("that point was asked about")))
      },
    )
  }
}

test "it sends the points, and rounds each elevation down to a millimeter" {
  (sent, answer) = ask(200, `{"elevations":[101.1,-3.0001]}`)
  expect sent.starts_with("POST /elevations ")
  expect sent.ends_with(`{"points":[{"x":1.500,"y":-2.000},{"x":3.000,"y":4.000}]}`)
  expect answer is some([some(first), some(second)]) and first == 101.1 and second == -3.001
}

test "null and impossible heights mean that there's no data" {
  expect ask(200, `{"elevations":[null,-3.4e38]}`).1 is some([none, none])
  expect ask(200, `{"elevations":[-32768,10000.001]}`).1 is some([none, none])
  expect ask(200, `{"elevations":[-9999,9999]}`).1 is some([none, none])
}

type LandHeight = Int where -9_000_000 <= it <= 9_000_000

test "any height that land could have is read to the millimeter" (millimeters: LandHeight) {
  height = Meters.units(millimeters)
  expect ask(200, "\{\"elevations\":[{height},0]}").1?.first() == some(some(height))
}

test "an error or a partial answer isn't taken for missing data" {
  expect ask(each(404, 500), `{"elevations":[1,2]}`).1 is none
  expect ask(200, each("", "\{}", `{"elevations":[1]}`, `{"elevations":[1,2,3]}`)).1 is none
}
