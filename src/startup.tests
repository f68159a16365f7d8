// Which settings the service starts with.
import server/scenarios { start_command }
import ./clients { secrets }
import ./main

with scenarios

// Returns what the service says as it refuses to start, or none if it starts.
fn complaint(setting: Str) -> Text? {
  service = start_command("PORT=8090 {setting}")
  status = try service.wait_for_exit(5s)
  expect status == 2
  service.stdout() + service.stderr()
}

fn before_start(scene: fn()) {
  scenarios.run(main.main, autostart: false, settings: secrets, scene)
}

// The host refuses a key of under 16 bytes itself, and its fake fails the test.
table Secret | variable: Str | least: Int | shortest_tried: Int {
  app_token  | "APP_TOKEN"   | 16         | 1
  token_key  | "TOKEN_KEY"   | 32         | 16
}

test "the service starts exactly when its secrets have enough bytes, and never shows one" {
  secret = each(Secret.all)
  size = each(secret.shortest_tried..=33)
  value = each("~".repeat(size), "\u{eb}".repeat(size / 2) + "~".repeat(size % 2))
  before_start(() => {
    said = complaint("{secret.variable}='{value}'")
    expect (said is none) == (size >= secret.least)
    if said is some(words) {
      expect words.contains(secret.variable) and words.contains("{secret.least} bytes")
      expect not words.contains(value)
    }
  })
}

test "MAX_HISTORY is a whole number from 1 to 100,000" {
  before_start(() => {
    for bad in ["0", "100001", "many", "1.5", "-1"] {
      expect complaint("MAX_HISTORY={bad}") is some(words) and words.contains("MAX_HISTORY")
    }

    expect complaint("MAX_HISTORY={each(1, 100_000)}") is none
  })
}
