import random
import ./samples { sketch }

fn just_real(real: Int) -> Headcount { Headcount { real, assumed: 0 } }

test "visits that open the same screens are counted together" {
  crowd = Crowd.new(sketch("", "a b c", "5:a,b 3:b,a,b 100:b 7:c"))
  expect crowd.count(crowd.opening([0])) == just_real(8)
  expect crowd.count(crowd.opening([0, 1, 2])) == just_real(115)
  expect crowd.count_shared(crowd.opening([0, 2]), crowd.opening([1])) == just_real(8)
  expect crowd.count(crowd.opening([])) == just_real(0)
}

test "a screen that nobody visits gets one visitor" {
  crowd = Crowd.new(sketch("", "a b c", "5:a"))
  expect crowd.count(crowd.opening([0, 1, 2])) == Headcount { real: 5, assumed: 2 }
  expect crowd.count_shared(crowd.opening([1]), crowd.opening([2]))
    == Headcount { real: 0, assumed: 0 }
}

test "assumed visitors are told from real ones, in any number of words" {
  unvisited = each(0, 1, 64, 65, 200)
  screens = List.filled_by(unvisited + 2, at => Size(at))
  crowd = Crowd.new(sketch("", screens.map(at => "{at}").join(" "), "1:0 6:1"))
  everyone = crowd.opening(screens)
  expect crowd.count(everyone).among(:everyone) == 7 + unvisited
  expect crowd.count(everyone) == Headcount { real: 7, assumed: unvisited }
  for screen in screens {
    expect crowd.count_shared(everyone, crowd.opening([screen])).assumed == Int(screen >= 2)
  }
}

test "the largest count is exact" {
  crowd = Crowd.new(sketch("", "a", "{Int.max_value() - 1}:a"))
  expect crowd.count(crowd.opening([0])) == just_real(Int.max_value() - 1)
}

test "counts agree with a plain sum, in bands of several words" {
  var rng = random.new(1), visits = List<Text>()
  for _ in 0..600 {
    screens = List.filled_by(1 + rng.below(5), _ => "{rng.below(12)}")
    visits.push("{1 + rng.below(1000)}:{screens.join(",")}")
  }

  app = sketch("", "0 1 2 3 4 5 6 7 8 9 10 11", visits.join(" "))
  crowd = Crowd.new(app)
  expect crowd.bands.any(band => band.end - band.start > 2)
  for a in 0..12 {
    for b in 0..12 {
      both = app.visits.filter(visit => visit.screens.has(a) and visit.screens.has(b))
      expect crowd.count_shared(crowd.opening([a]), crowd.opening([b]))
        == just_real(both.sum(visit => visit.count))
    }
  }
}
