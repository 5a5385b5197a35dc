// The command's warnings of heavy screens.
import server/scenarios
import ../app { Description, VisitDescription }
import ../samples { describe, last_manifest }
import ./helpers { in_brief, kept_old_plan, refusal, regroup, warning, with_tool }

fn signup_site(editor_bytes: Int, visits: Str) -> Description {
  modules = "core:1000 ui:2000 editor:{editor_bytes}"
  describe(modules, "home:core,ui,editor help:ui signup:core", visits, limit: 2, cost: 1000)
}

test "a new screen that a release loads with other code is warned of" with scenarios {
  modules = "core:1000 editor:5000000"
  site = describe(modules, "home:core,editor signup:core", "1000:home", limit: 25, cost: 1000)
  with_tool(() => {
    expect in_brief(regroup(site, last: last_manifest("0:5001000:core,editor"))) == [
      "new_accepted: 5001000000 bytes in 2000 to 5001000000 bytes in 1000",
      "core,editor:5001000",
      "home:0 5001000/5001000 5001000000/5001000000",
      "signup:0 1000/5001000 0/0",
      "carried: ids 0, then 1",
      "carried plan: 5001000000 bytes in 1000, returning 0 in 0",
      "fresh plan: 5001000000 bytes in 2000, returning 5001000000 in 2000",
      "regroup: screen signup fetches 5,001,000 bytes, where the old plan gives it 1,000",
    ]

    // The carried plan doesn't ship if signup is popular, and then there's nothing to warn of.
    visits = site.visits + [VisitDescription { screens: ["signup"], count: 1000 }]
    run = regroup(Description { ..site, visits }, last: last_manifest("0:5001000:core,editor"))
    expect run.exit_code == 0 and run.stderr == ""
  })
}

test "a screen that a visit opens is warned of, even without a last release" with scenarios {
  site = signup_site(editor_bytes: 5_000_000, visits: "1000:home 10000:help 1:signup")
  with_tool(() => {
    expect in_brief(regroup(site)) == [
      "new_accepted: 5033003000 bytes in 12001 to 5028001000 bytes in 12001",
      "core,editor:5001000 ui:2000",
      "home:0,1 5003000/5003000 5003000000/5003000000",
      "help:1 2000/2000 30000000/20000000",
      "signup:0 1000/5001000 3000/5001000",
      warning("signup", "5,001,000", "3,000"),
    ]
  })
}

test "an administrator's screen is warned of" with scenarios {
  screens = "!admin-staff:bans !admin-all:bans,log"
  site = describe("bans:2000 log:7000", screens, "10:admin-all", limit: 9, cost: 1000)
  with_tool(() => {
    expect in_brief(regroup(site, last: last_manifest("!3:9000:log,bans"))) == [
      "new_accepted: 90000 bytes in 20 to 90000 bytes in 10",
      "bans,log:9000",
      "admin-staff:3 2000/9000 0/0",
      "admin-all:3 9000/9000 90000/90000",
      "carried: ids !3, then 4",
      "carried plan: 90000 bytes in 10, returning 0 in 0",
      "fresh plan: 90000 bytes in 10, returning 0 in 0",
      warning("admin-staff", "9,000", "2,000"),
    ]
  })
}

test "one byte more than twice is warned of, and exactly twice isn't" with scenarios {
  visits = "1000:home 10000:help"
  with_tool(() => {
    expect in_brief(regroup(signup_site(editor_bytes: 5001, visits: visits))) == [
      "new_accepted: 38001000 bytes in 12000 to 28001000 bytes in 12000",
      "core,editor:6001 ui:2000",
      "home:0,1 8001/8001 8001000/8001000",
      "help:1 2000/2000 30000000/20000000",
      "signup:0 1000/6001 0/0",
      warning("signup", "6,001", "3,000"),
    ]

    expect in_brief(regroup(signup_site(editor_bytes: 5000, visits: visits)))[4..]
      == ["signup:0 1000/6000 0/0"]
  })
}

test "every heavy screen gets one line, in the order given" with scenarios {
  screens = "zoo:core !staff:bans home:core,editor !all:bans,log tiny:nil both:nil,dot about:core"
  site = describe("core:10 editor:90 bans:2 log:7 nil:0 dot:1", screens, "", limit: 9, cost: 0)
  with_tool(() => {
    run = regroup(site, last: last_manifest("0:100:core,editor !1:9:bans,log 2:1:nil,dot"))
    expect run.exit_code == 0
      and run.stderr.lines().map(line => "{line}") == [
        warning("zoo", "100", "10"),
        warning("staff", "9", "2"),
        "regroup: screen tiny fetches 1 byte, where the old plan gives it 0",
        warning("about", "100", "10"),
      ]
  })
}

test "a warning names its screen as a refusal does" with scenarios {
  (name, shown) = each(("sign up", `"sign up"`), ("a\n\"b", `"a\x0a\x22b"`), ("é", `"é"`))
  var site = describe("core:10 editor:90", "home:core,editor signup:core", "", limit: 9, cost: 0)
  site.screens[1].name = name
  twice = Description { ..site, screens: site.screens + site.screens[1..] }
  with_tool(() => {
    expect regroup(site, last: last_manifest("0:100:core,editor")).stderr
      == "{warning(shown, "100", "10")}\n"
    expect regroup(twice) == refusal(1, "two screens are named {shown}")
  })
}

test "nothing is warned of for prefetching, or for a plan that's rejected" with scenarios {
  site = describe("core:1 editor:900", "home:core edit:editor", "1:home,edit", limit: 9, cost: 0)
  with_tool(() => {
    expect in_brief(regroup(site, prefetch: 1))[2..]
      == ["home:0 1/1 1/1 [1]", "edit:1 900/900 900/900 []"]

    // The new plan would give home 260 bytes, and the old one gives it 60.
    modules = "framework:10 prices:50 payment:200 export:400"
    screens = "report:framework,prices,export checkout:framework,prices,payment home:framework"
    rejected = describe(modules, screens, "30:checkout 20:home", limit: 2, cost: 1000)
    expect in_brief(regroup(rejected))[4..]
      == ["home:0 10/60 1200/5200", "{kept_old_plan} fetches 4,000 bytes more"]
  })
}

test "a screen may be too large to double" with scenarios {
  most = Int.max_value() - 1
  site = describe("all:{most}", "home:all", "", limit: 2, cost: 0)
  with_tool(() => {
    expect in_brief(regroup(site))[2..] == ["home:0 {most}/{most} 0/0"]
  })
}
