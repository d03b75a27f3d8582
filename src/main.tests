// Starting and stopping the server. The other scenes are in scenes/, with a file for each subject.
import server/scenarios { checkpoint, send_sigterm }
import ./scenes/client { receive, send }
import ./scenes/requests { upload }

with scenarios

pub fn with_server(scenario: fn()) {
  scenarios.run(main, settings: ["--listen", "127.0.0.1:8090"], scenario)
}

test "a shutdown tells an idle editor, and doesn't wait for it" {
  with_server(() => {
    _ = send("editor", upload(["AB"]))
    since = checkpoint()
    send_sigterm()
    expect since.exit_codes() == [0]
    expect checkpoint().at - since.at < 1000
    expect receive("editor")
      == [`{"type":"error","code":"shutting_down","message":"the server is shutting down"}`]
  })
}
