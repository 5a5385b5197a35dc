import ./samples { sketch }

fn shop() -> App {
  sketch("core:100 cart:20 bans:3 help:4", "home:core pay:cart,core !staff:bans,core blank")
}

test "labels become bundles, and each screen fetches the ones that it needs" {
  app = shop()
  plan = Plan.new(app, [70, 5, 9, 9])
  expect plan.bundles == [
    Bundle { modules: [0], bytes: 100, is_public: true },
    Bundle { modules: [1], bytes: 20, is_public: true },
    Bundle { modules: [2, 3], bytes: 7, is_public: false },
  ]

  expect plan.downloads == [[0], [0, 1], [0, 2], []]
}

test "merging joins whole bundles" {
  app = shop()
  plan = Plan.new(app, [0, 1, 2, 2]).merged([1, 1, 0])
  expect plan.bundle_of == [0, 0, 1, 1] and plan.downloads == [[0], [0], [0, 1], []]
}

test "a proposal is accepted exactly if it keeps public modules apart from the rest" {
  app = shop()
  labels: List<Size> = [each(0..3), each(0..3), each(0..3), each(0..3)]
  if labels[..2].any(label => labels[2..].has(label)) {
    expect Plan.new(app, labels) fails BadProposal.exposes
  } else {
    expect Plan.new(app, labels).bundles.size == Set.of(labels).size
  }
}

test "a proposal of the wrong size is refused" {
  app = shop()
  expect Plan.new(app, [0, 1, 2]) fails BadProposal.wrong_size
  expect Plan.new(app, [0, 1, 2, 2]).merged([0, 1, 2, 3]) fails BadProposal.wrong_size
}
