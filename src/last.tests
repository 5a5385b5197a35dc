const two_bundles = """
  \{
    "bundles": [
      \{"id": 7, "public": true, "bytes": 120, "modules": ["core", "cart"]},
      \{"id": 3, "public": false, "bytes": 5, "modules": ["bans"]}
    ]
  }
  """

fn read_with(original: Str, replacement: Str) -> LastRelease {
  require two_bundles.contains(original)

  LastRelease.read(two_bundles.replace(original, replacement))
}

fn read_with_field(field: Str) -> LastRelease { read_with(`"bundles"`, field + `, "bundles"`) }

test "only the bundles and next_id are read" {
  bundles = [
    LastBundle { id: 7, public: true, bytes: 120, modules: ["core", "cart"] },
    LastBundle { id: 3, public: false, bytes: 5, modules: ["bans"] },
  ]

  expect LastRelease.read(two_bundles).bundles == bundles
  expect read_with_field(each(`"plan": 5`, `"replay": {"bytes": -1}`)).bundles == bundles
  expect read_with(`"id": 3`, `"id": 3, "url": null`).bundles == bundles
}

test "new ids start at next_id, or else after the highest id, or else at 0" {
  expect read_with_field(`"next_id": 8`).next_id == 8
  expect read_with_field(`"next_id": 12`).next_id == 12
  expect LastRelease.read(two_bundles).next_id == 8
  expect LastRelease.read(`{"bundles": [], "next_id": 12}`).next_id == 12
  expect LastRelease.read(`{"bundles": []}`).next_id == 0
}

test "next_id has to be above every id" {
  next_id = each(0, 4, 7)
  expect read_with_field(`"next_id": ` + "{next_id}") fails LastProblem.used_next_id(next_id, 7)
}

test "the id after the highest has to fit" {
  expect read_with("7", "{Int.max_value() - 1}").next_id == Int.max_value()
  expect read_with("7", "{Int.max_value()}") fails LastProblem.out_of_ids
  expect read_with("7", "9223372036854775808") fails json.Error { path: "bundles[0].id", .. }
}

test "a repeated id or module is refused" {
  expect read_with("3", "7") fails LastProblem.repeated_id(7)
  expect read_with(each("cart", "bans"), "core") fails LastProblem.repeated_module("core")
}

test "a manifest of another shape, or with a negative number, is refused" {
  expect LastRelease.read(each("", "[]", `{}`, `{"bundles": null}`)) fails json.Error { .. }
  expect read_with(`"public": true,`, "") fails json.Error { path: "bundles[0].public", .. }
  expect read_with("3", "-3") fails json.Error { path: "bundles[1].id", .. }
  expect read_with("120", "-1") fails json.Error { path: "bundles[0].bytes", .. }
  expect read_with_field(
    each(`"next_id": -1`, `"next_id": null`, `"next_id": 9, "next_id": 8`)
  ) fails json.Error { path: "next_id", .. }
}
