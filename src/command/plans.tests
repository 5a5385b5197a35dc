// Which merges the command makes, and which plan it ships.
import json
import server/scenarios
import ../app { Description, VisitDescription }
import ../manifest { Manifest }
import ../samples { describe, gallery, last_manifest, one_byte_worse }
import ./helpers { in_brief, kept_old_plan, regroup, warning, with_tool }

const four_modules = "a:29000 b:30000 c:20000 d:31000"

const one_byte_apart = "a:10000000000000001 b:10000000000000000 c:0"

fn with_error_page(banner_bytes: Int, visits: Str) -> Description {
  modules = "framework:90000 banner:{banner_bytes}"
  describe(modules, "home:framework,banner error:framework", visits, limit: 2, cost: 1000)
}

test "an unvisited error page doesn't cost the real visitors a million requests" with scenarios {
  site = with_error_page(banner_bytes: 200, visits: "1000000:home")
  with_tool(() => {
    expect in_brief(regroup(site)) == [
      "new_accepted: 90200000000 bytes in 2000000 to 90200000000 bytes in 1000000",
      "framework,banner:90200",
      "home:0 90200/90200 90200000000/90200000000",
      "error:0 90000/90200 0/0",
    ]
  })
}

test "an unvisited error page isn't loaded with just any code" with scenarios {
  site = with_error_page(banner_bytes: 500000, visits: "3:home")
  with_tool(() => {
    expect in_brief(regroup(site)) == [
      "new_accepted: 1770000 bytes in 6 to 1770000 bytes in 6",
      "framework:90000 banner:500000",
      "home:0,1 590000/590000 1770000/1770000",
      "error:0 90000/90000 0/0",
    ]
  })
}

test "one real visitor's waste still needs spare bytes" with scenarios {
  site = with_error_page(banner_bytes: 200, visits: "1000000:home 1:error")
  with_tool(() => {
    expect in_brief(regroup(site)) == [
      "new_accepted: 90200090000 bytes in 2000001 to 90200090000 bytes in 2000001",
      "framework:90000 banner:200",
      "home:0,1 90200/90200 90200000000/90200000000",
      "error:0 90000/90000 90000/90000",
    ]
  })
}

test "real visitors don't fetch the FAQ to save an unvisited help page a request" with scenarios {
  modules = "header:150 faq:100 canvas:2000 fonts:3000 tools:9000"
  screens = "home:header help:header,faq editor:canvas,fonts,tools viewer:canvas print:fonts"
  site = describe(modules, screens, "5:home 10:editor 100:viewer 1:print", limit: 2, cost: 1000)
  with_tool(() => {
    expect in_brief(regroup(site)) == [
      "new_accepted: 645750 bytes in 126 to 352750 bytes in 126",
      "header:150 faq:100 canvas:2000 fonts,tools:12000",
      "home:0 150/150 750/750",
      "help:0,1 250/250 0/0",
      "editor:2,3 14000/14000 140000/140000",
      "viewer:2 2000/2000 500000/200000",
      "print:3 3000/12000 5000/12000",
      warning("print", "12,000", "5,000"),
    ]
  })
}

test "when three merges tie, the first two bundles are merged" with scenarios {
  screens = "all:a,b,c only-a:a only-b:b only-c:c"
  visits = "5:all 5:only-a 5:only-b 5:only-c"
  site = describe("a:100 b:100 c:100", screens, visits, limit: 2, cost: 0)
  with_tool(() => {
    expect in_brief(regroup(site)) == [
      "new_accepted: 4000 bytes in 25 to 4000 bytes in 25",
      "a,b:200 c:100",
      "all:0,1 300/300 1500/1500",
      "only-a:0 100/200 1000/1000",
      "only-b:0 100/200 1000/1000",
      "only-c:1 100/100 500/500",
    ]
  })
}

test "with huge modules, one wasted byte decides which merge meets the limit" with scenarios {
  site = describe(one_byte_apart, "s:a,b,c t:c u:a v:b", "1:s 1:t 1:u 1:v", limit: 2, cost: 1000)
  expected: List<Text> = [
    "new_accepted: 50000000000000002 bytes in 5 to 50000000000000002 bytes in 5",
    "a:10000000000000001 b,c:10000000000000000",
    "s:0,1 20000000000000001/20000000000000001 20000000000000001/20000000000000001",
    "t:1 0/10000000000000000 10000000000000000/10000000000000000",
    "u:0 10000000000000001/10000000000000001 10000000000000001/10000000000000001",
    "v:1 10000000000000000/10000000000000000 10000000000000000/10000000000000000",
  ]

  figures = "50000000000000002 bytes in 5, returning 50000000000000002 in 5"
  with_tool(() => {
    expect in_brief(regroup(site)) == expected
    expect in_brief(regroup(site, last: last_manifest("")))
      == expected + ["carried: ids 0 1, then 2", "carried plan: {figures}", "fresh plan: {figures}"]
  })
}

test "with a huge request cost, a few wasted bytes decide which merge saves requests"
    with scenarios {
  screens = "x:a,b,d y:b z:b,c,d"
  site = describe("a:6 b:9 c:4 d:4", screens, "3:x 2:y 3:z", limit: 2, cost: 50_000_000_000_000_000)
  with_tool(() => {
    expect in_brief(regroup(site)) == [
      "new_accepted: 164 bytes in 14 to 154 bytes in 11",
      "a:6 b,c,d:17",
      "x:0,1 19/23 69/69",
      "y:1 9/17 26/34",
      "z:1 17/17 69/51",
    ]
  })
}

test "a rejected plan is reported, and the old one is printed" with scenarios {
  site = one_byte_worse(cost: 1000)
  busier = Description { ..site, visits: [VisitDescription { screens: ["a"], count: 7 }] }
  with_tool(() => {
    run = regroup(site)
    expect run.exit_code == 0
    expect run.stderr == "regroup: kept the old plan, since the new one fetches 1 byte more\n"
    manifest = json.decode_strict<Manifest>(run.stdout)
    expect manifest.plan == :new_rejected and manifest.bundles[0].modules == ["x", "y"]

    expect regroup(busier).stderr
      == "regroup: kept the old plan, since the new one fetches 7 bytes more\n"
  })
}

test "a plan that saves no bytes and takes more requests is rejected" with scenarios {
  modules = "search:500 badge:100 payment:5000 framework:2000"
  screens =
    "catalog:search,framework account:badge,framework checkout:search,badge,payment,framework"
  visits = "1:checkout,catalog 1:catalog,account 50:checkout 10:account"
  site = describe(modules, screens, visits, limit: 2, cost: 1000)
  with_tool(() => {
    expect in_brief(regroup(site)) == [
      "new_rejected: 416200 bytes in 113 to 416200 bytes in 114",
      "search,badge,framework:2600 payment:5000",
      "catalog:0 2500/2600 2600/7600",
      "account:0 2100/2600 26000/21000",
      "checkout:0,1 7600/7600 387600/387600",
      "{kept_old_plan} saves 0 bytes but takes 1 request more",
    ]
  })
}

test "a plan whose extra requests are worth more than its saved bytes is rejected" with scenarios {
  with_tool(() => {
    expect in_brief(regroup(gallery(cost: 1000))) == [
      "new_rejected: 127000 bytes in 220 to 117000 bytes in 240",
      "gallery,framework:600 payment:500",
      "home:0 400/600 60000/40000",
      "checkout:0,1 1100/1100 55000/55000",
      "product:0 600/600 12000/22000",
      "{kept_old_plan} saves 10,000 bytes but takes 20 requests more",
    ]
  })
}

test "a plan that costs the same ships" with scenarios {
  with_tool(() => {
    expect in_brief(regroup(gallery(cost: 500))) == [
      "new_accepted: 127000 bytes in 220 to 117000 bytes in 240",
      "gallery,payment:700 framework:400",
      "home:1 400/400 60000/40000",
      "checkout:0,1 1100/1100 55000/55000",
      "product:0,1 600/1100 12000/22000",
    ]
  })
}

test "a lower cost doesn't excuse more bytes" with scenarios {
  modules = "framework:100 prices:150 payment:200 export:400"
  screens = "report:framework,prices,export checkout:framework,prices,payment home:framework"
  site = describe(modules, screens, "30:checkout 20:home", limit: 2, cost: 1000)
  with_tool(() => {
    expect in_brief(regroup(site)) == [
      "new_rejected: 18500 bytes in 80 to 22500 bytes in 50",
      "framework,prices:250 payment:200 export:400",
      "report:0,2 650/650 0/0",
      "checkout:0,1 450/450 13500/13500",
      "home:0 100/250 5000/9000",
      "{kept_old_plan} fetches 4,000 bytes more",
    ]
  })
}

test "the old merging takes Zoo before about" with scenarios {
  screens = "about:b,c,d Zoo:a,b,c cart:c"
  site = describe(four_modules, screens, "1000:Zoo 100:about 1000:cart", limit: 2, cost: 1000)
  with_tool(() => {
    expect in_brief(regroup(site, prefetch: 50)) == [
      "new_accepted: 170000000 bytes in 3200 to 141000000 bytes in 3200",
      "a,b,d:90000 c:20000",
      "about:0,1 81000/110000 11000000/11000000 []",
      "Zoo:0,1 79000/110000 110000000/110000000 []",
      "cart:1 20000/20000 49000000/20000000 []",
    ]
  })
}

test "the old merging takes p10 before p2" with scenarios {
  screens = "p2:a,b,c p10:b,c,d p3:c"
  site = describe(four_modules, screens, "1000:p2 100:p10 1000:p3", limit: 2, cost: 1000)
  with_tool(() => {
    expect in_brief(regroup(site)) == [
      "new_rejected: 137100000 bytes in 3200 to 141000000 bytes in 3200",
      "a:29000 b,c:50000 d:31000",
      "p2:0,1 79000/79000 79000000/110000000",
      "p10:1,2 81000/81000 8100000/11000000",
      "p3:1 20000/50000 50000000/20000000",
      "{kept_old_plan} fetches 3,900,000 bytes more",
    ]
  })
}

test "listing the screens in another order keeps every id" with scenarios {
  site = describe(four_modules, "y:b,c,d x:a,b,c z:c", "1000:x 100:y 1000:z", limit: 2, cost: 1000)
  with_tool(() => {
    expect in_brief(regroup(site, last: last_manifest("0:90000:a,b,d 1:20000:c"))) == [
      "new_accepted: 170000000 bytes in 3200 to 141000000 bytes in 3200",
      "a,b,d:90000 c:20000",
      "y:0,1 81000/110000 11000000/11000000",
      "x:0,1 79000/110000 110000000/110000000",
      "z:1 20000/20000 49000000/20000000",
      "carried: ids 0 1, then 2",
      "carried plan: 141000000 bytes in 3200, returning 0 in 0",
      "fresh plan: 141000000 bytes in 3200, returning 0 in 0",
    ]
  })
}
