// How the command reads its input and options, and how it fails. The tests in command/ run it too,
// for what it plans.
import tasks
import server/scenarios { run_command, start_command, write_file }
import ./command/helpers { in_brief, refusal, regroup, shop, shop_text, with_tool }
import ./old_bundler { OldBundler }
import ./samples { describe }

test "the shop's visitors no longer fetch reviews with the home screen" with scenarios {
  with_tool(() => {
    run = run_command("shop.json")
    expect run.exit_code == 0 and run.stderr == ""
    manifest = json.decode_strict<Manifest>(run.stdout)
    expect manifest.plan == :new_accepted
    expect manifest.bundles.map(bundle => bundle.modules.join(" "))
      == ["framework carousel", "reviews prices", "payment address-form", "refunds"]
    expect manifest.screens[0].fetched_bytes == 102_000
    expect run_command(each("", "-"), input: shop_text()) == run
  })
}

test "a file may have unneeded modules, a repeated need, empty lists and no count" with scenarios {
  site = concat([
    `{"request_limit":2,"request_cost":0,"modules":[{"name":"core","bytes":100},`,
    `{"name":"old","bytes":7},{"name":"cart","bytes":20},{"name":"older","bytes":4}],"screens":[`,
    `{"name":"home","admin":false,"modules":["core","core"]},`,
    `{"name":"pay","admin":false,"modules":["cart","core"]},`,
    `{"name":"blank","admin":false,"modules":[]}],"visits":[{"screens":["pay","home","pay"]},`,
    `{"screens":[],"count":5},{"screens":["blank"],"count":3}]}`,
  ])

  with_tool(() => {
    write_file("site.json", site)
    run = run_command("site.json")
    expect in_brief(run) == [
      "new_accepted: 120 bytes in 2 to 120 bytes in 2",
      "core:100 old,older:11 cart:20",
      "home:0 100/100 0/0",
      "pay:0,2 120/120 120/120",
      "blank: 0/0 0/0",
    ]

    expect json.decode_strict<Manifest>(run.stdout).bundles.map(bundle => bundle.public)
      == [true, false, true]
  })
}

test "an empty application has an empty manifest" with scenarios {
  with_tool(() => {
    run = run_command("", input: `{"request_limit":1,"modules":[],"screens":[],"visits":[]}`)
    nothing = `{"bytes":0,"requests":0}`
    expect run.stdout.words().list().join("")
      == `{"plan":"new_accepted","replay":{"old_plan":`
        + nothing
        + `,"new_plan":`
        + nothing
        + `},"bundles":[],"screens":[]}`
  })
}

test "a mistake is explained, and no manifest is printed" with scenarios {
  with_tool(() => {
    expect run_command("x") == refusal(2, `"x": no such file or folder`)
    expect run_command("", input: shop_text().replace(`"admin": true`, `"admin": false`))
      == refusal(1, "public screen orders needs refunds, which is administrator-only")
    expect run_command("", input: shop_text().replace("90000", "-1"))
      == refusal(1, `"modules[0].bytes": must be at least 0`)
  })
}

test "a public screen that needs a marked module is refused" with scenarios {
  var site = describe("core:100 refunds:20", "home:core,refunds", "1:home", limit: 2, cost: 1000)
  site.modules[1].admin_only = true
  with_tool(() => {
    expect regroup(site)
      == refusal(1, "public screen home needs refunds, which is administrator-only")
  })
}

test "a limit of 1 is refused for a screen that needs both kinds of code" with scenarios {
  screens = "home:core !admin-staff:core,bans"
  site = describe("core:100 bans:20", screens, "1:home", limit: 1, cost: 1000)
  problem = "needs both public and administrator-only code, which takes two requests"
  with_tool(() => {
    expect regroup(site) == refusal(1, "screen admin-staff {problem}")
  })
}

test "a bug in the Rust module is reported, and no manifest is printed" with scenarios {
  OldBundler.group.answer_next([0, 0, 0, 0, 0, 0, 1])
  with_tool(() => {
    problem = "doesn't group the modules by the screens that need them"
    expect run_command("shop.json") == refusal(4, "this is a bug: a bundler's proposal {problem}")
  })
}

test "a manifest that can't be written is reported" with scenarios {
  with_tool(() => {
    process = start_command("shop.json")
    process.close_output()
    expect process.wait_for_exit(1m) == 3
  })
}

test "damaged input is refused or planned, and never hangs" (position: u16, new_byte: u8?) {
  var input = copy shop
  index = Int(position) % input.size
  if new_byte is some(byte) { input[index] = byte } else { input.truncate(index) }
  app = tasks.isolated(limits: tasks.Limits { cpu: :total(1s) }, () => {
    App.read(input) catch _ { return none }
  }) else return

  expect Outcome.new(app, none, none).manifest.screens.size == 5
}

test "a percent that isn't a whole number from 1 to 100 is refused" with scenarios {
  percent = each("0", "101", "-5", "2.5", "50%", "half", "99999999999999999999", "")
  with_tool(() => {
    run = run_command("shop.json --prefetch {percent}")
    expect run.exit_code == 2 and run.stdout == "" and run.stderr.contains("--prefetch")
  })
}

test "a percent may have a plus or zeros in front, and the last of a repeated option counts"
    with scenarios {
  with_tool(() => {
    low = run_command("--prefetch 5 shop.json")
    high = run_command("--prefetch 50 shop.json")
    expect low.exit_code == 0 and high.exit_code == 0 and low != high
    expect run_command("--prefetch +5 shop.json") == low
    expect run_command("--prefetch 050 shop.json") == high
    expect run_command("--prefetch {each("5", "half")} --prefetch 50 shop.json") == high

    write_file("last.json", low.stdout)
    expect run_command("--last x --last last.json shop.json")
      == run_command("--last last.json shop.json")
  })
}
