// The waters that a trainee is asked about.
import random
import ./profile { Profile, fastest, knot_count, slowest }
import ./quiz { Question }

pub const first_round: List<Question> = [
  Question {
    title: "The morning after a gale",
    story: "The profile was measured on a calm, sunny day. Then a gale stirred the warm top layer away.",
    water: Profile([1480, 1480, 1480, 1480, 1480, 1480]),
    assumed: Profile([1522, 1516, 1496, 1486, 1482, 1480]),
  },
  Question {
    title: "Last winter's file",
    story: "It's July, but somebody has loaded the profile from February.",
    water: Profile([1534, 1528, 1502, 1484, 1478, 1476]),
    assumed: Profile([1472, 1472, 1473, 1473, 1474, 1474]),
  },
  Question {
    title: "Off the river mouth",
    story: "The ship has steamed into a plume of cold, fresh water, which floats on the sea.",
    water: Profile([1470, 1478, 1500, 1508, 1508, 1508]),
    assumed: Profile([1510, 1510, 1509, 1508, 1508, 1508]),
  },
  Question {
    title: "A warm current below",
    story: "The surface has cooled since the profile was measured, and a warm, salty current has slid in underneath.",
    water: Profile([1486, 1490, 1506, 1520, 1518, 1508]),
    assumed: Profile([1504, 1498, 1492, 1488, 1486, 1486]),
  },
  Question {
    title: "The wrong way up",
    story: "A slip in a spreadsheet has turned the profile upside down.",
    water: Profile([1520, 1512, 1502, 1492, 1482, 1474]),
    assumed: Profile([1474, 1482, 1492, 1502, 1512, 1520]),
  },
  Question {
    title: "Sun above, cold below",
    story: "The afternoon sun has warmed the surface, while the tide has brought in cold water along the bottom.",
    water: Profile([1526, 1514, 1488, 1470, 1464, 1462]),
    assumed: Profile([1506, 1504, 1502, 1500, 1498, 1496]),
  },
]

pub fn made_up_round(seed: Int) -> List<Question> {
  var dice = random.new(seed), round = List<Question>()
  while round.size < first_round.size {
    question = Question {
      title: "Unknown water",
      story: "There's no story this time. Go by the two profiles.",
      water: made_up_profile(edit dice),
      assumed: made_up_profile(edit dice),
    }

    if is_fair(question) { round.push(question) }
  }

  round
}

// The speed wanders on the way down, and tends to fall, since deep water is usually colder.
fn made_up_profile(edit dice: random.Rng) -> Profile {
  var made = profile.uniform(slowest), speed = 1480 + dice.below(60)
  for knot in 0..knot_count {
    made.speeds[knot] = speed.clamp(slowest, fastest)
    speed += dice.below(35) - 22
  }

  made
}

// A fair question can be answered by eye, using the rule that the page teaches.
fn is_fair(question: Question) -> Bool {
  match question.answer() {
    :smile => question.excess_speed() >= 6.0
    :frown => question.excess_speed() <= -6.0
    :flat => false
  }
}
