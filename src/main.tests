// These tests run the real main, and the real Rust module, on a simulated machine.
import tasks
import server/scenarios { CommandResult, run_command, start_command }
import ./old_bundler { OldBundler }
import ./samples { describe }

const shop: [u8] = embed "../demo/shop.json"

fn with_tool(scene: fn()) {
  scenarios.run(main, autostart: false, files: [("shop.json", shop_text())], scene)
}

fn shop_text() -> Str { shop.utf8() else panic("the demo is text") }

test "the shop's visitors no longer fetch reviews with the home screen" with scenarios {
  with_tool(() => {
    run = run_command("shop.json")
    expect run.exit_code == 0 and run.stderr == ""
    manifest = json.decode_strict<Manifest>(run.stdout)
    expect manifest.plan == :new_accepted
    expect manifest.bundles.map(bundle => bundle.modules.join(" "))
      == ["framework carousel", "reviews prices", "payment address-form", "refunds"]
    expect manifest.screens[0].fetched_bytes == 102_000
    expect run_command(each("", "-"), input: shop_text()) == run
  })
}

test "a rejected plan is reported, and the old one is printed" with scenarios {
  input = concat([
    `{"request_limit":2,"visits":[{"screens":["a"]}],"modules":[`,
    `{"name":"x","bytes":1},{"name":"y","bytes":10},{"name":"z","bytes":20}],"screens":[`,
    `{"name":"all","admin":false,"modules":["x","y","z"]},`,
    `{"name":"a","admin":false,"modules":["z"]},{"name":"b","admin":false,"modules":["y"]},`,
    `{"name":"c","admin":false,"modules":["x","z"]}]}`,
  ]).utf8_lossy()

  with_tool(() => {
    run = run_command("", input: input)
    expect run.exit_code == 0
    expect run.stderr == "regroup: kept the old plan, since the new one fetches 1 byte more\n"
    manifest = json.decode_strict<Manifest>(run.stdout)
    expect manifest.plan == :new_rejected and manifest.bundles[0].modules == ["x", "y"]

    expect run_command("", input: input.replace(`["a"]`, `["a"],"count":7`)).stderr
      == "regroup: kept the old plan, since the new one fetches 7 bytes more\n"
  })
}

// Runs the command with a limit of 2, on an application that's written as for samples.sketch.
// Returns the manifest in brief, and then standard error. A bundle is "modules:bytes". A screen is
// "name:bundles", its needed/fetched bytes, and its replayed bytes under the old/new plan.
fn regroup(modules: Str, screens: Str, visits: Str, cost: Int = 1000) -> List<Text> {
  run = run_command("", input: json.encode(describe(modules, screens, visits, 2, cost)))
  expect run.exit_code == 0
  manifest = json.decode_strict<Manifest>(run.stdout)
  totals = [manifest.replay.old_plan, manifest.replay.new_plan].map(
    total => "{total.bytes} bytes in {total.requests}"
  )
  bundles = manifest.bundles.map(bundle => "{bundle.modules.join(",")}:{bundle.bytes}")
  entries = manifest.screens.map(screen => {
    ids = screen.bundles.map(id => "{id}").join(",")
    replayed = "{screen.replayed_bytes.old_plan}/{screen.replayed_bytes.new_plan}"
    "{screen.name}:{ids} {screen.needed_bytes}/{screen.fetched_bytes} {replayed}"
  })

  ["{manifest.plan.name}: {totals.join(" to ")}", bundles.join(" ")]
    + entries
    + run.stderr.lines().map(line => "{line}")
}

const with_error_page = "home:framework,banner error:framework"

test "an unvisited error page doesn't cost the real visitors a million requests" with scenarios {
  with_tool(() => {
    expect regroup("framework:90000 banner:200", with_error_page, "1000000:home") == [
      "new_accepted: 90200000000 bytes in 2000000 to 90200000000 bytes in 1000000",
      "framework,banner:90200",
      "home:0 90200/90200 90200000000/90200000000",
      "error:0 90000/90200 0/0",
    ]
  })
}

test "an unvisited error page isn't loaded with just any code" with scenarios {
  with_tool(() => {
    expect regroup("framework:90000 banner:500000", with_error_page, "3:home") == [
      "new_accepted: 1770000 bytes in 6 to 1770000 bytes in 6",
      "framework:90000 banner:500000",
      "home:0,1 590000/590000 1770000/1770000",
      "error:0 90000/90000 0/0",
    ]
  })
}

test "one real visitor's waste still needs spare bytes" with scenarios {
  with_tool(() => {
    expect regroup("framework:90000 banner:200", with_error_page, "1000000:home 1:error") == [
      "new_accepted: 90200090000 bytes in 2000001 to 90200090000 bytes in 2000001",
      "framework:90000 banner:200",
      "home:0,1 90200/90200 90200000000/90200000000",
      "error:0 90000/90000 90000/90000",
    ]
  })
}

test "real visitors don't fetch the FAQ to save an unvisited help page a request" with scenarios {
  modules = "header:150 faq:100 canvas:2000 fonts:3000 tools:9000"
  screens = "home:header help:header,faq editor:canvas,fonts,tools viewer:canvas print:fonts"
  with_tool(() => {
    expect regroup(modules, screens, "5:home 10:editor 100:viewer 1:print") == [
      "new_accepted: 645750 bytes in 126 to 352750 bytes in 126",
      "header:150 faq:100 canvas:2000 fonts,tools:12000",
      "home:0 150/150 750/750",
      "help:0,1 250/250 0/0",
      "editor:2,3 14000/14000 140000/140000",
      "viewer:2 2000/2000 500000/200000",
      "print:3 3000/12000 5000/12000",
    ]
  })
}

const kept_old_plan = "regroup: kept the old plan, since the new one"

test "a plan that saves no bytes and takes more requests is rejected" with scenarios {
  modules = "search:500 badge:100 payment:5000 framework:2000"
  screens =
    "catalog:search,framework account:badge,framework checkout:search,badge,payment,framework"
  visits = "1:checkout,catalog 1:catalog,account 50:checkout 10:account"
  with_tool(() => {
    expect regroup(modules, screens, visits) == [
      "new_rejected: 416200 bytes in 113 to 416200 bytes in 114",
      "search,badge,framework:2600 payment:5000",
      "catalog:0 2500/2600 2600/7600",
      "account:0 2100/2600 26000/21000",
      "checkout:0,1 7600/7600 387600/387600",
      "{kept_old_plan} saves 0 bytes but takes 1 request more",
    ]
  })
}

fn regroup_store(cost: Int) -> List<Text> {
  screens = "home:framework checkout:gallery,framework,payment product:gallery,framework"
  visits = "50:checkout 20:product,home 100:home"
  regroup("gallery:200 framework:400 payment:500", screens, visits, cost)
}

test "a plan whose extra requests are worth more than its saved bytes is rejected" with scenarios {
  with_tool(() => {
    expect regroup_store(cost: 1000) == [
      "new_rejected: 127000 bytes in 220 to 117000 bytes in 240",
      "gallery,framework:600 payment:500",
      "home:0 400/600 60000/40000",
      "checkout:0,1 1100/1100 55000/55000",
      "product:0 600/600 12000/22000",
      "{kept_old_plan} saves 10,000 bytes but takes 20 requests more",
    ]
  })
}

test "a plan that costs the same ships" with scenarios {
  with_tool(() => {
    expect regroup_store(cost: 500) == [
      "new_accepted: 127000 bytes in 220 to 117000 bytes in 240",
      "gallery,payment:700 framework:400",
      "home:1 400/400 60000/40000",
      "checkout:0,1 1100/1100 55000/55000",
      "product:0,1 600/1100 12000/22000",
    ]
  })
}

test "a lower cost doesn't excuse more bytes" with scenarios {
  modules = "framework:100 prices:150 payment:200 export:400"
  screens = "report:framework,prices,export checkout:framework,prices,payment home:framework"
  with_tool(() => {
    expect regroup(modules, screens, "30:checkout 20:home") == [
      "new_rejected: 18500 bytes in 80 to 22500 bytes in 50",
      "framework,prices:250 payment:200 export:400",
      "report:0,2 650/650 0/0",
      "checkout:0,1 450/450 13500/13500",
      "home:0 100/250 5000/9000",
      "{kept_old_plan} fetches 4,000 bytes more",
    ]
  })
}

test "a rejection's reason has commas and singular nouns, and more bytes come first" {
  old_replay = Replay { bytes: 5, requests: 5, bytes_by_screen: [] }
  expect rejection_reason(old_replay, Replay { ..old_replay, bytes: 4, requests: 1205 })
    == "saves 1 byte but takes 1,200 requests more"
  expect rejection_reason(old_replay, Replay { ..old_replay, bytes: 6, requests: 1205 })
    == "fetches 1 byte more"
}

test "an empty application has an empty manifest" with scenarios {
  with_tool(() => {
    run = run_command("", input: `{"request_limit":1,"modules":[],"screens":[],"visits":[]}`)
    nothing = `{"bytes":0,"requests":0}`
    expect run.stdout.words().list().join("")
      == `{"plan":"new_accepted","replay":{"old_plan":`
        + nothing
        + `,"new_plan":`
        + nothing
        + `},"bundles":[],"screens":[]}`
  })
}

fn refusal(exit_code: Int, message: Str) -> CommandResult {
  CommandResult { exit_code, stderr: "regroup: {message}\n" }
}

test "a mistake is explained, and no manifest is printed" with scenarios {
  with_tool(() => {
    expect run_command("x") == refusal(2, `"x": no such file or folder`)
    expect run_command("", input: shop_text().replace(`"admin": true`, `"admin": false`))
      == refusal(1, "public screen orders needs refunds, which is administrator-only")
    expect run_command("", input: shop_text().replace("90000", "-1"))
      == refusal(1, `"modules[0].bytes": must be at least 0`)
  })
}

test "a bug in the Rust module is reported, and no manifest is printed" with scenarios {
  OldBundler.group.answer_next([0, 0, 0, 0, 0, 0, 1])
  with_tool(() => {
    problem = "doesn't group the modules by the screens that need them"
    expect run_command("shop.json") == refusal(4, "this is a bug: a bundler's proposal {problem}")
  })
}

test "a manifest that can't be written is reported" with scenarios {
  with_tool(() => {
    process = start_command("shop.json")
    process.close_output()
    expect process.wait_for_exit(1m) == 3
  })
}

test "damaged input is refused or planned, and never hangs" (position: u16, new_byte: u8?) {
  var input = copy shop
  index = Int(position) % input.size
  if new_byte is some(byte) { input[index] = byte } else { input.truncate(index) }
  app = tasks.isolated(limits: tasks.Limits { cpu: :total(1s) }, () => {
    App.read(input) catch _ { return none }
  }) else return

  expect Manifest.new(Comparison.run(app)).screens.size == 5
}
