import ./app { App }
import ./last { LastProblem }
import ./samples { last_release, sketch }

fn shop(modules: Str = "core:100 date:0 cart:20 bans:3") -> App {
  sketch(modules, "home:core,date pay:cart !staff:bans")
}

fn numbered(app: App, last: Str, next_id: Int? = none) -> Numbering {
  Numbering.new(Plan.new(app, [0, 0, 1, 2]), last_release(last, next_id))
}

test "an unchanged bundle keeps its id, whatever the order of its modules" {
  first = each("core,date", "date,core")
  expect numbered(shop(), "!4:3:bans 9:100:{first} 2:20:cart")
    == Numbering { ids: [9, 2, 4], next_id: 10 }
}

test "a bundle with other modules, another size or another kind gets a new id" {
  first = each(
    "9:100:core",
    "9:100:core 8:0:date",
    "9:100:core,gone",
    "9:100:core,gone 8:0:date",
    "9:100:core,date,gone",
    "9:101:core,date",
    "!9:100:core,date",
    "9:100:",
  )

  expect numbered(shop(), "{first} 2:20:cart !4:3:bans")
    == Numbering { ids: [10, 2, 4], next_id: 11 }
}

test "a bundle with an edited module gets a new id, even at the same size" {
  app = shop(each("*core:100 date:0 cart:20 bans:3", "core:100 *date:0 cart:20 bans:3"))
  expect numbered(app, "9:100:core,date 2:20:cart !4:3:bans").ids == [10, 2, 4]
}

test "new ids are given in order, and a retired one isn't used again" {
  expect numbered(shop(), "2:20:cart", next_id: 12) == Numbering { ids: [12, 2, 13], next_id: 14 }
  expect numbered(shop(), "") == Numbering { ids: [0, 1, 2], next_id: 3 }
}

test "ids run out only when next_id wouldn't fit" {
  top = Int.max_value()
  expect numbered(shop(), "2:20:cart", top - 2)
    == Numbering { ids: [top - 2, 2, top - 1], next_id: top }
  expect numbered(shop(), "2:20:cart", top - 1) fails LastProblem.out_of_ids
  expect numbered(shop(), "9:100:core,date 2:20:cart !4:3:bans", top).next_id == top
}
