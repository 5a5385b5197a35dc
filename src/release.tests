import ./app { Description }
import ./samples { describe, gallery, last_release, one_byte_worse }

// Joining a with b wastes nothing, and saves each visitor a request.
fn pair(percent: Int, bytes: Int, cost: Int) -> App {
  description = describe("a:{bytes} b:0", "one:a two:b", "1:one,two", 9, cost)
  App.new(Description { ..description, returning_percent: percent })
}

fn choice(app: App, last: Str) -> Choice {
  Release.new(Comparison.run(app), last_release(last)).decision.choice
}

test "each plan is replayed as usual, and without its unchanged bundles" {
  app = pair(50, bytes: 70, cost: 10)
  release = Release.new(Comparison.run(app), last_release("4:70:a"))
  expect release.decision == Decision {
    choice: :carried,
    carried_plan: Figures { bytes: 70, requests: 2, returning_bytes: 0, returning_requests: 1 },
    fresh_plan: Figures { bytes: 70, requests: 1, returning_bytes: 70, returning_requests: 1 },
  }

  expect release.numbering == Numbering { ids: [4, 5], next_id: 6 }
}

// Carrying saves the returning half `bytes`, and costs the other half one request.
test "the carried plan ships on a tie, and one byte decides, however large the costs" {
  cost = each(10, Int.max_value() / 10)
  bytes = cost + each(-1, 0, 1)
  expect choice(pair(50, bytes, cost), "4:{bytes}:a")
    == if bytes < cost { :fresh } else { :carried }
}

test "returning_percent weighs the two replays" {
  percent = each(0, 19, 20, 100)
  expect choice(pair(percent, bytes: 40, cost: 10), "4:40:a")
    == if percent < 20 { :fresh } else { :carried }
}

test "a carried plan that costs more than the old one doesn't ship, though it's all cached" {
  cost = each(500, 501)
  app = App.new(gallery(cost))
  expect choice(app, "0:700:gallery,payment 1:400:framework")
    == if cost == 500 { :carried } else { :fresh }
}

test "the fresh plan is the old one, if the new one is rejected" {
  app = App.new(one_byte_worse())
  release = Release.new(Comparison.run(app), last_release("7:21:x,z 8:10:y"))
  expect release.decision == Decision {
    choice: :fresh,
    carried_plan: Figures { bytes: 21, requests: 1, returning_bytes: 0, returning_requests: 0 },
    fresh_plan: Figures { bytes: 20, requests: 1, returning_bytes: 20, returning_requests: 1 },
  }

  expect release.comparison.rejects_new_plan() and release.numbering.ids == [9, 10]
}

test "only the plan that ships uses up ids" {
  app = pair(50, bytes: 70, cost: 10)
  release = Release.new(Comparison.run(app), last_release("4:70:a 5:0:b", Int.max_value()))
  expect release.numbering == Numbering { ids: [4, 5], next_id: Int.max_value() }
}
