import ./app { App, Module, ScreenDescription }
import ./samples { one_byte_worse }

test "after a rejection, the manifest lists the old plan and both replays" {
  var site = one_byte_worse()
  site.modules.push(Module { name: "w", bytes: 7 })
  site.screens.push(ScreenDescription { name: "staff", admin: true, modules: ["w"] })
  app = App.new(site)
  manifest = Manifest.new(Comparison.run(app))
  expect manifest.plan == :new_rejected
  expect manifest.replay == Both {
    old_plan: Totals { bytes: 20, requests: 1 },
    new_plan: Totals { bytes: 21, requests: 1 },
  }

  expect manifest.bundles == [
    BundleEntry { id: 0, public: true, bytes: 11, modules: ["x", "y"] },
    BundleEntry { id: 1, public: true, bytes: 20, modules: ["z"] },
    BundleEntry { id: 2, public: false, bytes: 7, modules: ["w"] },
  ]

  expect manifest.screens.map(screen => (screen.needed_bytes, screen.fetched_bytes))
    == [(31, 31), (20, 20), (10, 11), (21, 31), (7, 7)]
  expect manifest.screens[1].replayed_bytes == Both { old_plan: 20, new_plan: 21 }
}
