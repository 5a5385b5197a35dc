// These tests run the real main, and the real Rust module, on a simulated machine.
import tasks
import server/scenarios { CommandResult, run_command, start_command }
import ./old_bundler { OldBundler }

const shop: [u8] = embed "../demo/shop.json"

fn with_tool(scene: fn()) {
  scenarios.run(main, autostart: false, files: [("shop.json", shop_text())], scene)
}

fn shop_text() -> Str { shop.utf8() else panic("the demo is text") }

test "the shop's visitors no longer fetch reviews with the home screen" with scenarios {
  with_tool(() => {
    run = run_command("shop.json")
    expect run.exit_code == 0 and run.stderr == ""
    manifest = json.decode_strict<Manifest>(run.stdout)
    expect manifest.plan == :new_accepted
    expect manifest.bundles.map(bundle => bundle.modules.join(" "))
      == ["framework carousel", "reviews prices", "payment address-form", "refunds"]
    expect manifest.screens[0].fetched_bytes == 102_000
    expect run_command(each("", "-"), input: shop_text()) == run
  })
}

test "a rejected plan is reported, and the old one is printed" with scenarios {
  input = concat([
    `{"request_limit":2,"visits":[{"screens":["a"]}],"modules":[`,
    `{"name":"x","bytes":1},{"name":"y","bytes":10},{"name":"z","bytes":20}],"screens":[`,
    `{"name":"all","admin":false,"modules":["x","y","z"]},`,
    `{"name":"a","admin":false,"modules":["z"]},{"name":"b","admin":false,"modules":["y"]},`,
    `{"name":"c","admin":false,"modules":["x","z"]}]}`,
  ]).utf8_lossy()

  with_tool(() => {
    run = run_command("", input: input)
    expect run.exit_code == 0
    expect run.stderr == "regroup: kept the old plan, since the new one fetches 1 byte more\n"
    manifest = json.decode_strict<Manifest>(run.stdout)
    expect manifest.plan == :new_rejected and manifest.bundles[0].modules == ["x", "y"]

    expect run_command("", input: input.replace(`["a"]`, `["a"],"count":7`)).stderr
      == "regroup: kept the old plan, since the new one fetches 7 bytes more\n"
  })
}

test "an empty application has an empty manifest" with scenarios {
  with_tool(() => {
    run = run_command("", input: `{"request_limit":1,"modules":[],"screens":[],"visits":[]}`)
    nothing = `{"bytes":0,"requests":0}`
    expect run.stdout.words().list().join("")
      == `{"plan":"new_accepted","replay":{"old_plan":`
        + nothing
        + `,"new_plan":`
        + nothing
        + `},"bundles":[],"screens":[]}`
  })
}

fn refusal(exit_code: Int, message: Str) -> CommandResult {
  CommandResult { exit_code, stderr: "regroup: {message}\n" }
}

test "a mistake is explained, and no manifest is printed" with scenarios {
  with_tool(() => {
    expect run_command("x") == refusal(2, `"x": no such file or folder`)
    expect run_command("", input: shop_text().replace(`"admin": true`, `"admin": false`))
      == refusal(1, "public screen orders needs refunds, which is administrator-only")
    expect run_command("", input: shop_text().replace("90000", "-1"))
      == refusal(1, `"modules[0].bytes": must be at least 0`)
  })
}

test "a bug in the Rust module is reported, and no manifest is printed" with scenarios {
  OldBundler.group.answer_next([0, 0, 0, 0, 0, 0, 1])
  with_tool(() => {
    problem = "doesn't group the modules by the screens that need them"
    expect run_command("shop.json") == refusal(4, "this is a bug: a bundler's proposal {problem}")
  })
}

test "a manifest that can't be written is reported" with scenarios {
  with_tool(() => {
    process = start_command("shop.json")
    process.close_output()
    expect process.wait_for_exit(1m) == 3
  })
}

test "damaged input is refused or planned, and never hangs" (position: u16, new_byte: u8?) {
  var input = copy shop
  index = Int(position) % input.size
  if new_byte is some(byte) { input[index] = byte } else { input.truncate(index) }
  app = tasks.isolated(limits: tasks.Limits { cpu: :total(1s) }, () => {
    App.read(input) catch _ { return none }
  }) else return

  expect Manifest.new(Comparison.run(app)).screens.size == 5
}
