// In a scene the page and the server share a clock, so these tests fake a server that has its own.
import test_server { Server, TestRequest, TestResponse }
import test_tabs { css, open_tab, wait }

// Its clock is `ahead` of the device's, and it's waiting for Bo's first rake.
type FakeServer { ahead: Duration = 0s, deadline: Moment = Moment.epoch() }

FakeServer is Server {
  fn handle(edit self, request: TestRequest) -> TestResponse? {
    body: Text = match request.path {
      "/_calls/account/my_name" => `"Ann"`
      "/_calls/games/get" => game_json.replace("DEADLINE", "{@deadline}")
      "/_calls/games/server_time" => "\"{Clock.now() + @ahead}\""
      "/_calls/talk/messages" => "[]"
      else => return none
    }

    TestResponse { status: 200, body, headers: [("content-type", "application/json")] }
  }
}

const game_json = `
  {"started": {
    "id": "1", "my_seat": 1, "host": 1, "phase": {"raking": 0}, "deadline": "DEADLINE",
    "may_hurry": true, "tree": {"branches": [[65], [66], [67], [68], [69], [70]]}, "plays": [],
    "players": [
      {"seat": 0, "first_seat": 0, "name": "Bo", "stomach": [], "word_points": 0, "penalty": 0,
        "score": 0, "status": "playing", "is_awaited": true, "is_winner": false,
        "is_match_winner": false},
      {"seat": 1, "first_seat": 1, "name": "Ann", "stomach": [], "word_points": 0, "penalty": 0,
        "score": 0, "status": "playing", "is_awaited": false, "is_winner": false,
        "is_match_winner": false}
    ]
  }}
  `

test "a device whose clock is ten minutes slow shows the time that's really left"
    with test_tabs, Server = FakeServer { ahead: 10m } {
  Server.deadline = Clock.now() + 10m + 3m
  tab = open_tab("/games/1")
  wait(10500ms)
  expect tab.texts(css(".clock")) == ["2:50 left"]
}

type Minutes = Int where -2_000 <= it <= 2_000
type Seconds = Int where 2 <= it <= 20

test "whatever a device's clock says, moving on is offered just when the server would allow it" (
  ahead: Minutes,
  left: Seconds,
) with test_tabs, Server = FakeServer {} {
  Server.ahead = 1m * ahead
  Server.deadline = Clock.now() + 1m * ahead + 1s * left
  tab = open_tab("/games/1")
  wait(1s * left - 500ms)
  expect tab.texts(css(".clock")) == ["0:01 left"]
  wait(1s)
  expect tab.texts(css(".clock")) == ["Make Bo swallow 3 leaves"]
}
