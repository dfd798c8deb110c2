stet 56 sha384:658c0ceddce032c2ec93ad0d6c2df790ca35b82e3f3ce2910de0543e517042ed50e513aa28f6096ac7d51be6bb79e9c1

// The sites that the page may load from or send to. It checks each address against this as it runs (stet doc NEEDS, Pages).
limits site
  may connect to self
  // The code that makes soundings and judges them can't look up the seabed's depth.
  only site/src/sonar, site/src/scene, site/src/pair may use site/src/seabed.stet
  // Nor can it sound a sea for itself.
  only site/src/explore, site/src/predict, site/src/quiz, site/src/pair, site/src/fault may use site/src/sonar.stet except site/src/sonar.angle, site/src/sonar.Echo.round_trip_ms
  // Nor can it do either through lesson 3's pair of passes.
  only site/src/job may use site/src/pair.stet except site/src/pair.Pair.worst_error
  only site/src/agree may use site/src/pair.Pair.worst_error
  // A site's hidden sea goes only to its job, and a job only to lesson 3, which only the page draws.
  only site/src/job may use site/src/sites.stet
  only site/src/agree may use site/src/job.stet
  only site/src/app may use site/src/agree.stet
  // A survey's truth goes only to its puzzle, and a puzzle only to lesson 4.
  only site/src/deal may use site/src/first_surveys.stet, site/src/puzzle.Puzzle.of
  only site/src/course may use site/src/deal.round, site/src/puzzle.Puzzle.answer
  only site/src/spot may use site/src/course.stet except site/src/course.read_number
  only site/src/puzzle, site/src/spot may use site/src/fault.stet
  only site/src/app may use site/src/spot.stet

ui site/
