const blog = """
  \{
    "request_limit": 2,
    "modules": [
      \{"name": "core", "bytes": 100},
      \{"name": "editor", "bytes": 20},
      \{"name": "bans", "bytes": 3, "admin_only": true},
      \{"name": "unused", "bytes": 4}
    ],
    "screens": [
      \{"name": "home", "admin": false, "modules": ["core", "core"]},
      \{"name": "staff", "admin": true, "modules": ["bans", "core", "editor"]}
    ],
    "visits": [\{"screens": ["home", "staff", "home"], "count": 7}, \{"screens": []}]
  }
  """

fn blog_with(original: Str, replacement: Str) -> App {
  require blog.contains(original)

  App.read(blog.replace(original, replacement))
}

test "names become positions, and defaults are filled in" {
  app = App.read(blog)
  expect app.request_limit == 2 and app.request_cost == 1000
  expect app.screens == [
    Screen { name: "home", is_admin: false, needs: [0] },
    Screen { name: "staff", is_admin: true, needs: [2, 0, 1] },
  ]

  expect app.visits == [Visit { screens: [0, 1, 0], count: 7 }, Visit { screens: [], count: 1 }]
}

fn blog_with_percent(percent: Str) -> App {
  blog_with(`"request_limit"`, `"returning_percent": ` + percent + `, "request_limit"`)
}

test "half of the visitors are returning, unless another whole percentage is given" {
  expect App.read(blog).returning_percent == 50
  percent = each(0, 100)
  expect blog_with_percent("{percent}").returning_percent == percent
  expect blog_with_percent(each("-1", "101", "2.5")) fails json.Error {
    path: "returning_percent",
    ..,
  }
}

test "only a marked module is edited" {
  app = blog_with(`"bytes": 20`, `"bytes": 20, "edited": true`)
  expect app.modules.map(each => each.edited) == [false, true, false, false]
}

test "only what a public screen needs is public" {
  expect App.read(blog).is_public == [true, false, false, false]
}

test "a public screen can't need administrator-only code" {
  expect blog_with(`"admin": true`, `"admin": false`) fails Problem.exposed("staff", "bans")
}

test "a name has to mean one thing" {
  expect blog_with(`"unused"`, `"core"`) fails Problem.repeated_module("core")
  expect blog_with(`"name": "staff"`, `"name": "home"`) fails Problem.repeated_screen("home")
  expect blog_with(`"editor"]`, `"edit"]`) fails Problem.unknown_module("staff", "edit")
  expect blog_with(`"screens": []`, `"screens": ["x"]`) fails Problem.unknown_screen(2, "x")
}

test "a limit that no plan can meet is refused" {
  expect blog_with(`"request_limit": 2`, `"request_limit": 1`) fails Problem.limit_too_low("staff")
}

test "a misspelled, missing or out-of-range field is refused" {
  expect blog_with("admin_only", "adminOnly") fails json.Error { .. }
  expect blog_with(`"admin": true,`, "") fails json.Error { path: "screens[1].admin", .. }
  expect blog_with("100", "-1") fails json.Error { path: "modules[0].bytes", .. }
  expect blog_with("7", "0") fails json.Error { path: "visits[0].count", .. }
  expect blog_with(`"unused"`, `""`) fails json.Error { path: "modules[3].name", .. }
  expect blog_with(`limit": 2`, `limit": 0`) fails json.Error { path: "request_limit", .. }
}

test "totals that could overflow are refused" {
  // There are 8 visitors and 2 screens, and the rest of the dearest visit costs 4,027.
  largest = Int.max_value() / 10 - 4027
  expect blog_with("100", "{largest}").modules[0].bytes == largest
  expect blog_with("100", "{largest + 1}") fails Problem.too_large
  expect blog_with("7", "{Int.max_value()}") fails Problem.too_large
}

test "a field that's given twice is refused, so a later one can't publish a screen" {
  twice = `"admin": true, "admin": false`
  expect blog_with(`"admin": true`, twice) fails json.Error { path: "screens[1].admin", .. }
}

test "a refusal says what's wrong, and where" {
  expect "{Problem.repeated_module("core")}" == "two modules are named core"
  expect "{Problem.repeated_screen("home")}" == "two screens are named home"
  expect "{Problem.unknown_module("staff", "x")}" == "screen staff needs x, which isn't a module"
  expect "{Problem.unknown_screen(2, "x")}" == "visit 2 opens x, which isn't a screen"
  expect "{Problem.limit_too_low("staff")}"
    == "screen staff needs both public and administrator-only code, which takes two requests"
  expect "{Problem.too_large}"
    == "the sizes, request cost and visit counts are too large to add up in 63 bits"
}
