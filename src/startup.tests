// Which settings the service starts with.
import server/scenarios { start_command }
import ./clients { secrets }
import ./main

with scenarios

// Returns what the service says as it refuses to start, or none if it starts.
fn complaint(setting: Str) -> Text? {
  service = start_command("PORT=8090 {setting}")
  status = try service.wait_for_exit(5s)
  expect status == 2
  service.stdout() + service.stderr()
}

fn before_start(scene: fn()) {
  scenarios.run(main.main, autostart: false, settings: secrets, scene)
}

test "an APP_TOKEN of one letter stops the service" {
  before_start(() => { expect complaint("APP_TOKEN=a") is not none })
}
