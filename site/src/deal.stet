// Which surveys are in each round. Trainers set rounds by number, so any change to how the dice are
// thrown here changes what their classes get.
import random { Rng }
import ./fault { Fault, Truth }
import ./first_surveys
import ./profile { Profile, knot_count }
import ./puzzle { Puzzle, hidden }
import ./seabed { Mound, Seabed }
import ./sonar { Sea }
import ./tell { Answer }

pub const round_size = 8
pub const last_round = 9999

pub type RoundNumber = Int where 1 <= it <= last_round

// What a made-up survey has to be like.
data Order { answer: Answer, may_be_flat: Bool = true }

// Every round has these. Round 1's are the owner's own.
const one_of_each: List<Order> = [
  Order { answer: :nothing, may_be_flat: false },
  Order { answer: :too_fast },
  Order { answer: :too_slow },
  Order { answer: :tide },
  Order { answer: :tilt },
]

spec fn has_valley_or_ridge(bed: Seabed) -> Bool {
  bed.mounds.size == 1 and bed.mounds[0].height.abs() >= 5.0 and bed.mounds[0].x.abs() <= 240.0
}

spec fn fills(dealt: Puzzle, order: Order) -> Bool {
  hidden(dealt).answer() == order.answer
    and (order.may_be_flat or has_valley_or_ridge(hidden(dealt).sea.seabed))
}

// Each of lesson 3's seabeds has two mounds or more, so such a puzzle has none of theirs.
spec fn is_fresh(dealt: Puzzle) -> Bool {
  dealt.reply is none and not dealt.shows_gaps and hidden(dealt).sea.seabed.mounds.size <= 1
}

pub fn round(number: RoundNumber) -> List<Puzzle> {
  claim result.size == 8 and result.all(dealt => is_fresh(dealt))
  claim every answer: Answer { result.any(dealt => hidden(dealt).answer() == answer) }
  claim any dealt in result {
    hidden(dealt).answer() == :nothing and has_valley_or_ridge(hidden(dealt).sea.seabed)
  }

  var dice = random.new(number), extras = List<Order>()
  for _ in one_of_each.size..round_size {
    extras.push(Order { answer: Answer.all[dice.below(Answer.all.size)] })
  }

  if number == 1 { return set_puzzles() + in_any_order(extras, edit dice) }
  in_any_order(one_of_each + extras, edit dice)
}

fn in_any_order(orders: List<Order>, edit dice: Rng) -> List<Puzzle> {
  claim result.size == orders.size and result.all(dealt => is_fresh(dealt))
  claim every order in orders { result.any(dealt => fills(dealt, order)) }

  var shuffled = orders
  dice.shuffle(edit shuffled)
  shuffled.map(order => made_up(order, edit dice))
}

fn set_puzzles() -> List<Puzzle> {
  claim result.size == one_of_each.size and result.all(dealt => is_fresh(dealt))
  claim every order in one_of_each { result.any(dealt => fills(dealt, order)) }

  first_surveys.all().map(set_puzzle)
}

fn set_puzzle(truth: Truth) -> Puzzle {
  claim identical(hidden(result), truth) and result.reply is none and not result.shows_gaps

  Puzzle.of(truth) else panic("a set survey isn't fair")
}

// Nearly every try is fair.
fn made_up(order: Order, edit dice: Rng) -> Puzzle {
  claim is_fresh(result) and fills(result, order)

  loop {
    water = made_up_water(edit dice)
    is_flat = order.may_be_flat and dice.below(5) == 0
    bed = if is_flat { Seabed {} } else { Seabed { mounds: [made_up_mound(edit dice)] } }
    truth = Truth { sea: Sea { water, seabed: bed }, fault: made_up_fault(order.answer, edit dice) }
    if Puzzle.of(truth) is some(fair) { return fair }
  }
}

// It stays between 1465 and 1535, which leaves room for a profile that's too fast or too slow.
fn made_up_water(edit dice: Rng) -> Profile {
  var water = profile.uniform(between(1495, 1520, edit dice))
  for knot in 1..knot_count {
    water.speeds[knot] = water.speeds[knot - 1] + between(-6, 3, edit dice)
  }

  water
}

// A taller one would leave too little of the picture's height for a 1 m step.
fn made_up_mound(edit dice: Rng) -> Mound {
  claim result.height.abs() >= 5.0 and result.x.abs() <= 240.0

  Mound {
    x: F64(between(-240, 240, edit dice)),
    height: F64(either_way(6, 15, edit dice)),
    width: F64(between(110, 260, edit dice)),
  }
}

fn made_up_fault(answer: Answer, edit dice: Rng) -> Fault? {
  match answer {
    :nothing => none
    :too_fast => some(:profile(between(4, 11, edit dice)))
    :too_slow => some(:profile(-between(4, 11, edit dice)))
    :tide => some(:tide(F64(either_way(12, 30, edit dice)) / 10.0))
    :tilt => some(:tilt(F64(either_way(3, 9, edit dice)) / 10.0))
  }
}

// `Rng.below` is promised to give the same numbers in later releases of Stet, and `between` isn't.
fn between(least: Int, most: Int, edit dice: Rng) -> Int { least + dice.below(most - least + 1) }

fn either_way(least: Int, most: Int, edit dice: Rng) -> Int {
  size = between(least, most, edit dice)
  if dice.below(2) == 0 { size } else { -size }
}
