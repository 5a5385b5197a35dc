// What the command prints with --prefetch.
import server/scenarios { run_command }
import ../app { Description }
import ../samples { describe, last_manifest }
import ./helpers { in_brief, kept_old_plan, regroup, with_tool }

fn storefront(visits: Str, cost: Int) -> Description {
  modules = "framework:90000 carousel:12000 reviews:30000 prices:45000 payment:60000 faq:8000"
  screens = "home:framework,carousel product:framework,reviews,prices "
    + "checkout:framework,prices,payment help:framework,faq"
  describe(modules, screens, visits, limit: 3, cost: cost)
}

test "a screen's entry ends with prefetch, but only with the option" with scenarios {
  with_tool(() => {
    printed = run_command("--prefetch 30 shop.json").stdout.words().list().join("")
    expect printed.contains(`},"prefetch":[1]},`) and printed.ends_with(`},"prefetch":[]}]}`)
    expect not run_command("shop.json").stdout.contains("prefetch")
  })
}

test "a screen prefetches for the next step only" with scenarios {
  site = storefront("400:home 300:home,product 300:home,product,checkout", cost: 1000)
  with_tool(() => {
    expect in_brief(regroup(site, prefetch: 50)) == [
      "new_accepted: 165000000 bytes in 3500 to 165000000 bytes in 1900",
      "framework,carousel:102000 reviews,prices:75000 payment:60000 faq:8000",
      "home:0 102000/102000 102000000/102000000 [1]",
      "product:0,1 165000/177000 45000000/45000000 [2]",
      "checkout:0,1,2 195000/237000 18000000/18000000 []",
      "help:0,3 98000/110000 0/0 []",
    ]
  })
}

test "a screen may have several likely next screens" with scenarios {
  visits = "25:home,checkout 15:home,product 10:home,product,home 24:home,help 26:home"
  with_tool(() => {
    expect in_brief(regroup(storefront(visits, cost: 0), prefetch: 25)) == [
      "new_accepted: 14892000 bytes in 324 to 14892000 bytes in 324",
      "framework:90000 carousel:12000 reviews:30000 prices:45000 payment:60000 faq:8000",
      "home:0,1 102000/102000 10200000/10200000 [2, 3, 4]",
      "product:0,2,3 165000/165000 1875000/1875000 [1]",
      "checkout:0,3,4 195000/195000 2625000/2625000 []",
      "help:0,5 98000/98000 192000/192000 []",
    ]
  })
}

test "going back and forth doesn't make a screen likelier" with scenarios {
  modules = "framework:50000 list:10000 viewer:20000 forms:30000"
  screens = "inbox:framework,list message:framework,viewer settings:framework,forms"
  visits = "3:inbox,message,inbox,message,inbox,message 4:inbox,inbox,inbox,settings "
    + "2:message,inbox 1:inbox"
  site = describe(modules, screens, visits, limit: 2, cost: 0)
  with_tool(() => {
    expect in_brief(regroup(site, prefetch: 40)) == [
      "new_accepted: 820000 bytes in 29 to 820000 bytes in 29",
      "framework:50000 list:10000 viewer:20000 forms:30000",
      "inbox:0,1 60000/60000 500000/500000 [3]",
      "message:0,2 70000/70000 200000/200000 [1]",
      "settings:0,3 80000/80000 120000/120000 []",
    ]
  })
}

test "one visitor in very many decides what's prefetched" with scenarios {
  visits = "200000000000000000:first,second 199999999999999999:first,third 1:first"
  site = describe("a:1 b:1 c:1", "first:a second:b third:c", visits, limit: 1, cost: 0)
  with_tool(() => {
    expect in_brief(regroup(site, prefetch: 50)) == [
      "new_accepted: 799999999999999999 bytes in 799999999999999999 to 799999999999999999 bytes in 799999999999999999",
      "a:1 b:1 c:1",
      "first:0 1/1 400000000000000000/400000000000000000 [1]",
      "second:1 1/1 200000000000000000/200000000000000000 []",
      "third:2 1/1 199999999999999999/199999999999999999 []",
    ]
  })
}

test "a sign-in page doesn't prefetch administrator-only code" with scenarios {
  modules = "core:9 grid:5 bans:7"
  screens = "login:core list:grid !staff:grid,bans"
  site = describe(modules, screens, "1:login,staff", limit: 2, cost: 0)
  with_tool(() => {
    expect in_brief(regroup(site, prefetch: 100))[1..3]
      == ["core:9 grid:5 bans:7", "login:0 9/9 9/9 [1]"]
  })
}

test "a sign-in screen prefetches only the public bundle of an administrator's screen"
    with scenarios {
  modules = "core:9000 grid:5000 bans:7000"
  screens = "login:core list:grid !admin-staff:grid,bans"
  var site = describe(modules, screens, "8:login,admin-staff 2:login", limit: 3, cost: 0)
  site.modules[2].admin_only = true
  with_tool(() => {
    expect in_brief(regroup(site, prefetch: 80)) == [
      "new_accepted: 186000 bytes in 26 to 186000 bytes in 26",
      "core:9000 grid:5000 bans:7000",
      "login:0 9000/9000 90000/90000 [1]",
      "list:1 5000/5000 0/0 []",
      "admin-staff:1,2 12000/12000 96000/96000 []",
    ]
  })
}

test "a release prefetches by its own ids, and unchanged bundles too" with scenarios {
  modules = "framework:90000 *reviews:30000 prices:45000 refunds:25000 charts:40000"
  screens = "home:framework product:framework,reviews,prices "
    + "!admin-orders:framework,prices,refunds !admin-sales:framework,charts"
  visits = "70:home,product 30:home 3:admin-orders,admin-sales 1:admin-orders"
  site = describe(modules, screens, visits, limit: 3, cost: 0)
  last = "7:90000:framework 9:30000:reviews 3:45000:prices !4:25000:refunds !5:40000:charts"
  with_tool(() => {
    expect in_brief(regroup(site, last: last_manifest(last, next_id: 12), prefetch: 60)) == [
      "new_accepted: 15010000 bytes in 255 to 15010000 bytes in 255",
      "framework:90000 reviews:30000 prices:45000 refunds:25000 charts:40000",
      "home:7 90000/90000 9000000/9000000 [12, 3]",
      "product:7,12,3 165000/165000 5250000/5250000 []",
      "admin-orders:7,3,4 160000/160000 640000/640000 [5]",
      "admin-sales:7,5 130000/130000 120000/120000 []",
      "carried: ids 7 12 3 !4 !5, then 13",
      "carried plan: 15010000 bytes in 255, returning 2100000 in 70",
      "fresh plan: 15010000 bytes in 255, returning 2100000 in 70",
    ]
  })
}

test "after a rejection, the old plan's bundles are prefetched" with scenarios {
  modules = "framework:100 prices:150 payment:200 export:400"
  screens = "report:framework,prices,export checkout:framework,prices,payment home:framework"
  site = describe(modules, screens, "1:home,checkout 30:checkout 20:home", limit: 2, cost: 1000)
  with_tool(() => {
    expect in_brief(regroup(site, prefetch: 1)) == [
      "new_rejected: 18950 bytes in 82 to 22950 bytes in 51",
      "framework,prices:250 payment:200 export:400",
      "report:0,2 650/650 0/0 []",
      "checkout:0,1 450/450 13700/13500 []",
      "home:0 100/250 5250/9450 [1]",
      "{kept_old_plan} fetches 4,000 bytes more",
    ]
  })
}
