import ./sites
import ./survey { Line }
import ./zoom

fn truths(number: RoundNumber) -> List<Truth> {
  var dealt = round(number)
  for edit asked in dealt { asked.answer(:nothing) }
  dealt.filter_map(asked => asked.revealed())
}

// How far the seabed rises and falls under the three passes.
fn relief(bed: Seabed) -> F64 {
  depths = List.filled_by(101, i => bed.depth_at(F64(10 * i - 500)))
  (depths.max() else panic("no depths")) - (depths.min() else panic("no depths"))
}

fn is_sound(truth: Truth) -> Bool {
  (corrected, bed) = (truth.corrected(), truth.sea.seabed)
  tell.shown_by(truth.survey()) == truth.answer()
    and tell.shown_by(corrected) == Answer.nothing
    and Line.all
      .flat_map(line => corrected.swath(line).soundings())
      .all(found => found.point.depth.is_near(bed.depth_at(found.point.x), 0.01))
    and sites.all.all(site => site.real_sea().seabed != bed)
}

// The picture is never less than 22rem high, so 1 m is then at least 10 pixels.
fn is_plain(truth: Truth) -> Bool {
  depths = zoom.around([truth.survey(), truth.corrected()])
  depths.bottom - depths.top <= 35
}

// slow/every_round.sh asks this of all 9999.
fn is_good_round(number: RoundNumber) -> Bool {
  dealt = truths(number)
  dealt.size == 8
    and dealt.all(truth => is_sound(truth) and is_plain(truth))
    and Answer.all.all(answer => dealt.any(truth => truth.answer() == answer))
    and dealt.any(truth => truth.fault is none and relief(truth.sea.seabed) >= 5.0)
}

test "a round has every answer and a real valley or ridge, and each fault can be corrected" (
  number: RoundNumber,
) {
  set_time_limit(120s)
  expect is_good_round(number)
}

test "round 1 begins with the five set surveys" {
  expect truths(1)[..5] == first_surveys.all() and is_good_round(1)
}

test "neither its place in a round nor its seabed settles a survey's answer" {
  set_time_limit(120s)
  var places = Set<(Int, Answer)>(), shapes = Set<(Bool?, Answer)>()
  for number in 2..=60 {
    for place, truth in truths(number) {
      places.add((place, truth.answer()))
      shapes.add((truth.sea.seabed.mounds.first().map(mound => mound.height > 0.0), truth.answer()))
    }
  }

  // A seabed is flat, a ridge or a valley.
  expect places.size == 8 * 5 and shapes.size == 3 * 5
}

// This records what was dealt, so that a change to a round that trainers may have set is noticed.
test "a number always gives the same round" {
  expect truths(4217).map(truth => truth.fault) == [
    none, some(:tide(-2.8)), some(:profile(-10)), some(:profile(-7)), some(:tilt(0.7)),
    some(:profile(11)), none, none,
  ]
  expect truths(4217)[7].sea.seabed.mounds == [Mound { x: 148.0, height: -11.0, width: 207.0 }]
  expect truths(4218).all(truth => not truths(4217).has(truth))
}
