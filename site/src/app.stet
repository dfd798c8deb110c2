import site
import widgets/tabs
import ./agree { Agree }
import ./course
import ./double_press
import ./explore { Explore }
import ./job
import ./predict { Predict }
import ./primer { Primer }
import ./puzzle
import ./sites
import ./spot { Spot }
import ./title { lead_to_title }

// Only the view with lesson 3's two buttons ends a job, so no other can show the sea by ending a
// job or a copy of one.
claim never uses job.Job.give_up except [agree.give_up]
claim never uses job.Job.sign_off except [agree.sign_off]
claim never uses agree.give_up except [agree.Decision]
claim never uses agree.sign_off except [agree.Decision]

// Taking back "Start this site over" shows the sea again, so only the Undo button takes steps back.
claim never uses job.Job.undo except [agree.Undo]

// A new job forgets that its sea was seen, so the page makes each one only as it loads.
claim never uses job.Job.new except [agree.jobs]

// A site's sea is read only by the two functions whose claims say what they give out.
claim never uses sites.Site.real_sea except [job.Job.passes, job.Job.revealed_sea]

// Only the view with lesson 4's five buttons gives an answer, so no other can see a survey's truth
// by answering it or a copy of it.
claim never uses puzzle.Puzzle.answer except [course.Course.answer]
claim never uses course.Course.answer except [spot.answer]
claim never uses spot.answer except [spot.Options]

// A new course has no answers, so the page makes one only as it loads.
claim never uses course.Course.new except [spot.work]

const config = site.Config { base: "./" }

table Lesson | label: Str {
  explore    | "Bend the beams"
  predict    | "Predict the curl"
  agree      | "Match two passes"
  spot       | "Spot the fault"
}

var lesson = Lesson.explore

fn go_to(next: Lesson) {
  @lesson = next
  lead_to_title()
}

fn pick(picked: Lesson) {
  @lesson = picked
  double_press.ignore_second_half()
}

view Page() {
  <main class="dark">
    <header>
      <hgroup>
        <h1>"The Seabed That Smiles"</h1>
        <p>"How an outdated sound speed profile curls a flat seabed"</p>
      </hgroup>
      <tabs.Tabs
        id="lessons"
        aria-label="Lessons"
        items={Lesson.all}
        selected={@lesson}
        on.select={pick(value)}
      >
        view label(lesson) {
          <span class="step" aria-hidden="true">"{Int(lesson) + 1}"</span>
          {lesson.label}
        }
      </tabs.Tabs>
    </header>
    <tabs.Panel id="lessons" class="lesson">
      match @lesson {
        :explore => <Explore on.finish={go_to(:predict)}/>
        :predict => <Predict on.finish={go_to(:agree)}/>
        :agree => <Agree on.finish={go_to(:spot)}/>
        :spot => <Spot/>
      }
    </tabs.Panel>
    <Primer/>
    <double_press.Cover/>
  </main>
}
