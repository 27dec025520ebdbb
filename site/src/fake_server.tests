// A server for the page's tests that a scene couldn't set up. Ann is signed in, and hosts "ford".
import test_server { TestRequest, TestResponse, text_response }

pub shared type FakeServer {
  // The JSON that answers each other query, by a name such as "almanac/show".
  pub answers: Map<Text, Text> = Map(),

  // How far its clock is ahead of the device's.
  pub lead: Duration = 0s,
  pub tells_time: Bool = true,
}

pub FakeServer is Server {
  fn handle(edit self, request: TestRequest) -> TestResponse? {
    body: Text = match try request.path.strip_prefix("/_calls/") {
      "seasons/server_time" if @tells_time => "\"{Clock.now() + @lead}\""
      "seasons/server_time" => return text_response(503, "")
      "account/my_name" => `"Ann"`
      "villages/show" => village_json
      query => try @answers.get(query)
    }

    TestResponse { ..text_response(200, body), headers: [("content-type", "application/json")] }
  }
}

const village_json: Text = `{"id": "ford", "name": "Ford", "host_name": "Ann", "neighbors": [],`
  + `"invitation": "", "is_hosted_by_me": true, "is_my_turn": false}`
