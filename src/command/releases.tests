// What the command prints with --last.
import json
import server/scenarios { CommandResult, run_command }
import ../app { Description }
import ../last { LastManifest }
import ../manifest { Manifest }
import ../samples { describe, last_manifest, one_byte_worse }
import ./helpers { in_brief, kept_old_plan, refusal, regroup, shop_text, with_tool }

fn office(percent: Int, core: Str = "core") -> Description {
  modules = "{core}:50000 chart:8000 form:6000 help:3000"
  screens = "home:core report:core,chart order:core,form audit:core,chart,form faq:help"
  visits = "10:home 20:report 50:order 5:audit 10:faq"
  site = describe(modules, screens, visits, limit: 2, cost: 1000)
  Description { ..site, returning_percent: percent }
}

fn last_office() -> LastManifest { last_manifest("0:50000:core 1:14000:chart,form 2:3000:help") }

fn video_site() -> Description {
  screens = "home:core watch:core,video faq:help"
  modules = "core:40000 video:30000 help:1000"
  site = describe(modules, screens, "100:home 5:watch 5:faq", limit: 2, cost: 1000)
  Description { ..site, returning_percent: 100 }
}

fn blames_last(exit_code: Int, reason: Str) -> CommandResult {
  refusal(exit_code, "can't use the last manifest: {reason}")
}

test "when only the visits change, returning visitors keep every bundle" with scenarios {
  with_tool(() => {
    expect in_brief(regroup(office(50), last: last_office())) == [
      "new_accepted: 5330000 bytes in 170 to 5330000 bytes in 170",
      "core:50000 chart,form:14000 help:3000",
      "home:0 50000/50000 500000/500000",
      "report:0,1 58000/64000 1280000/1280000",
      "order:0,1 56000/64000 3200000/3200000",
      "audit:0,1 64000/64000 320000/320000",
      "faq:2 3000/3000 30000/30000",
      "carried: ids 0 1 2, then 3",
      "carried plan: 5330000 bytes in 170, returning 0 in 0",
      "fresh plan: 4990000 bytes in 120, returning 4960000 in 110",
    ]
  })
}

test "when few visitors return, the fresh plan ships, and keeps the ids that it can"
    with scenarios {
  with_tool(() => {
    expect in_brief(regroup(office(1), last: last_office())) == [
      "new_accepted: 5330000 bytes in 170 to 4990000 bytes in 120",
      "core,form:56000 chart:8000 help:3000",
      "home:3 50000/56000 500000/560000",
      "report:3,4 58000/64000 1280000/1280000",
      "order:3 56000/56000 3200000/2800000",
      "audit:3,4 64000/64000 320000/320000",
      "faq:2 3000/3000 30000/30000",
      "fresh: ids 3 4 2, then 5",
      "carried plan: 5330000 bytes in 170, returning 0 in 0",
      "fresh plan: 4990000 bytes in 120, returning 4960000 in 110",
    ]
  })
}

test "without the option, returning_percent and edited have no effect" with scenarios {
  with_tool(() => {
    run = regroup(office(90, "*core"))
    expect run == regroup(office(50))
    expect in_brief(run) == [
      "new_accepted: 5330000 bytes in 170 to 4990000 bytes in 120",
      "core,form:56000 chart:8000 help:3000",
      "home:0 50000/56000 500000/560000",
      "report:0,1 58000/64000 1280000/1280000",
      "order:0 56000/56000 3200000/2800000",
      "audit:0,1 64000/64000 320000/320000",
      "faq:2 3000/3000 30000/30000",
    ]
  })
}

test "a group that spans two last bundles goes with most of its bytes" with scenarios {
  modules = "core:50000 date:500 cart:9000 list:7000 promo:2000 tax:300"
  screens = "home:core,list basket:core,date,cart,tax,promo offers:core,promo"
  site = describe(modules, screens, "100:home 20:home,basket 10:offers", limit: 2, cost: 1000)
  last = last_manifest("0:50500:date,core 4:7000:list 2:9300:cart,tax")
  with_tool(() => {
    expect in_brief(regroup(site, last: last)) == [
      "new_accepted: 7694000 bytes in 280 to 7694000 bytes in 280",
      "core:50000 date,cart,promo,tax:11800 list:7000",
      "home:5,4 57000/57000 6840000/6840000",
      "basket:5,6 61800/61800 236000/236000",
      "offers:5,6 52000/61800 618000/618000",
      "carried: ids 5 6 4, then 7",
      "carried plan: 7694000 bytes in 280, returning 6854000 in 160",
      "fresh plan: 7694000 bytes in 280, returning 6854000 in 160",
    ]
  })
}

test "code that's no longer public, or no longer needed, leaves its bundle" with scenarios {
  modules = "core:40000 export:12000 legacy:2000 users:9000 shop:7000 help:1000"
  screens = "home:core,shop faq:core,help !admin_users:core,export,users"
  site = describe(modules, screens, "100:home 5:faq 2:admin_users", limit: 3, cost: 1000)
  last = last_manifest("0:54000:core,export,legacy !1:9000:users 2:7000:shop 3:1400:help,survey")
  with_tool(() => {
    expect in_brief(regroup(site, last: last)) == [
      "new_accepted: 5027000 bytes in 214 to 5027000 bytes in 214",
      "core:40000 export,users:21000 legacy:2000 shop:7000 help:1000",
      "home:4,2 47000/47000 4700000/4700000",
      "faq:4,7 41000/41000 205000/205000",
      "admin_users:4,5 61000/61000 122000/122000",
      "carried: ids 4 !5 !6 2 7, then 8",
      "carried plan: 5027000 bytes in 214, returning 4327000 in 114",
      "fresh plan: 5027000 bytes in 214, returning 4327000 in 114",
    ]
  })
}

test "an edit, a new size or a new kind each take a new id" with scenarios {
  modules = "core:40000 *shop:7000 help:1100 stats:3000"
  screens = "home:core,shop faq:core,help !admin_stats:core,stats"
  site = describe(modules, screens, "100:home 5:faq 2:admin_stats", limit: 3, cost: 1000)
  last = last_manifest("7:40000:core 3:7000:shop 9:1000:help 5:3000:stats", next_id: 12)
  with_tool(() => {
    expect in_brief(regroup(site, last: last)) == [
      "new_accepted: 4991500 bytes in 214 to 4991500 bytes in 214",
      "core:40000 shop:7000 help:1100 stats:3000",
      "home:7,12 47000/47000 4700000/4700000",
      "faq:7,13 41100/41100 205500/205500",
      "admin_stats:7,14 43000/43000 86000/86000",
      "carried: ids 7 12 13 !14, then 15",
      "carried plan: 4991500 bytes in 214, returning 711500 in 107",
      "fresh plan: 4991500 bytes in 214, returning 711500 in 107",
    ]
  })
}

test "a carried plan that fetches more than the old one doesn't ship" with scenarios {
  last = last_manifest("0:70000:core,video 1:1000:help")
  with_tool(() => {
    expect in_brief(regroup(video_site(), last: last)) == [
      "new_accepted: 4355000 bytes in 115 to 4355000 bytes in 115",
      "core:40000 video:30000 help:1000",
      "home:2 40000/40000 4000000/4000000",
      "watch:2,3 70000/70000 350000/350000",
      "faq:1 1000/1000 5000/5000",
      "fresh: ids 2 3 1, then 4",
      "carried plan: 7355000 bytes in 110, returning 0 in 0",
      "fresh plan: 4355000 bytes in 115, returning 4350000 in 110",
    ]
  })
}

test "a fresh plan's rejection is reported only if the fresh plan ships" with scenarios {
  site = one_byte_worse()
  with_tool(() => {
    plain = regroup(site)
    fresh = regroup(site, last: last_manifest(""))
    expect fresh.stderr == "{kept_old_plan} fetches 1 byte more\n"
    expect Manifest { ..json.decode_strict<Manifest>(fresh.stdout), release: none, next_id: none }
      == json.decode_strict<Manifest>(plain.stdout)

    carried = regroup(site, last: last_manifest("0:11:x,y 1:20:z"))
    expect carried.stderr == ""
      and in_brief(carried)[0] == "new_accepted: 20 bytes in 1 to 20 bytes in 1"
  })
}

test "after a rejection, the old plan ships with new ids" with scenarios {
  last = last_manifest("7:21:x,z 8:10:y", next_id: 12)
  with_tool(() => {
    expect in_brief(regroup(one_byte_worse(cost: 1000), last: last)) == [
      "new_rejected: 20 bytes in 1 to 21 bytes in 1",
      "x,y:11 z:20",
      "all:12,13 31/31 0/0",
      "a:13 20/20 20/21",
      "b:12 10/11 0/0",
      "c:12,13 21/31 0/0",
      "fresh: ids 12 13, then 14",
      "carried plan: 21 bytes in 1, returning 0 in 0",
      "fresh plan: 20 bytes in 1, returning 20 in 1",
      "{kept_old_plan} fetches 1 byte more",
    ]
  })
}

test "the manifest ends with release and next_id" with scenarios {
  with_tool(() => {
    printed = regroup(office(50), last: last_office()).stdout.words().list().join("")
    expect printed.ends_with(
      concat([
        `}}],"release":{"choice":"carried","carried_plan":`,
        `{"bytes":5330000,"requests":170,"returning_bytes":0,"returning_requests":0},"fresh_plan":`,
        `{"bytes":4990000,"requests":120,"returning_bytes":4960000,"returning_requests":110}},`,
        `"next_id":3}`,
      ]).utf8_lossy()
    )
  })
}

test "a mistake in the last manifest is blamed on it, and no manifest is printed" with scenarios {
  site = video_site()
  with_tool(() => {
    expect run_command("--last x shop.json") == blames_last(2, `"x": no such file or folder`)
    expect run_command("--last shop.json shop.json") == blames_last(1, `"bundles": is needed`)
    expect regroup(site, last: last_manifest("0:70000:core,video 1:31000:help,video"))
      == blames_last(1, "module video is listed twice")
    expect regroup(site, last: last_manifest("4:1:core 4:1:help"))
      == blames_last(1, "two bundles have the id 4")
    expect regroup(site, last: last_manifest("4:1:core", next_id: 3))
      == blames_last(1, "next_id is 3, which isn't above the id 4")
    expect regroup(site, last: last_manifest("", next_id: Int.max_value() - 2))
      == blames_last(1, "its ids are so high that the new ones wouldn't fit in 63 bits")
    expect run_command("--last x", input: shop_text().replace("90000", "-1"))
      == refusal(1, `"modules[0].bytes": must be at least 0`)
  })
}

test "a next_id that's already in use is refused" with scenarios {
  site = describe("core:100", "home:core", "1:home", limit: 2, cost: 1000)
  with_tool(() => {
    expect regroup(site, last: last_manifest("4:100:core", next_id: 4))
      == blames_last(1, "next_id is 4, which isn't above the id 4")
  })
}
