import site
import widgets/tabs
import ./agree { Agree }
import ./explore { Explore }
import ./predict { Predict }

const config = site.Config { base: "./" }

table Lesson | label: Str {
  explore    | "Bend the beams"
  predict    | "Predict the curl"
  agree      | "Match two passes"
}

var lesson = Lesson.explore

view Page() {
  <main class="dark">
    <header>
      <hgroup>
        <h1>"The Seabed That Smiles"</h1>
        <p>"How an outdated sound speed profile curls a flat seabed"</p>
      </hgroup>
      <tabs.Tabs
        id="lessons"
        aria-label="Lessons"
        items={Lesson.all}
        selected={@lesson}
        on.select={@lesson = value}
      >
        view label(lesson) {
          <span class="step" aria-hidden="true">"{Int(lesson) + 1}"</span>
          {lesson.label}
        }
      </tabs.Tabs>
    </header>
    <tabs.Panel id="lessons" class="lesson">
      match @lesson {
        :explore => <Explore/>
        :predict => <Predict/>
        :agree => <Agree/>
      }
    </tabs.Panel>
  </main>
}
