// The fourth lesson, in which the trainee says what's wrong with a survey, if anything.
import ./close_up { CloseUp, Keys }
import ./course { Course }
import ./fault { Truth }
import ./finding
import ./puzzle { Reply }
import ./result { Tally }
import ./survey { Line }
import ./tell { Answer }
import ./zoom

var work = Course()

live round = @work.round()
live asked = @round.puzzle()
live passes = @asked.survey()
live revealed = @asked.revealed()

// Once she has answered, there's room for the real seabed, and correcting the fault won't move it.
live depths = match @revealed {
  some(truth) => zoom.around([truth.survey(), truth.corrected()])
  none => zoom.around([@passes])
}

pub view Spot() {
  <div class="brief">
    <Progress/>
    <h2 id="lesson-title" tabindex="-1">"What's wrong, if anything?"</h2>
    <p>"The middle pass was run the other way. Compare each pass's edges with its neighbor."</p>
  </div>
  <Stage/>
  <div class="controls">
    if @asked.reply is some(reply) and @revealed is some(truth) {
      <Feedback reply={reply} truth={truth}/>
      <Tells/>
    } else {
      <Options/>
    }
  </div>
}

view Progress() {
  <div class="progress">
    <span>"Survey {@round.position + 1} of {@round.puzzles.size}"</span>
    <div aria-hidden="true">
      for number, listed in @round.puzzles key number {
        is_right = listed.reply?.is_right()
        <i class.right={is_right == true} class.wrong={is_right == false}></i>
      }
    </div>
  </div>
}

view Stage() {
  <div class="stage three-passes">
    <CloseUp passes={@passes} depths={@depths} real_seabed={@revealed?.sea.seabed}/>
    <div class="under-picture">
      <Keys shows_seabed={@revealed is not none}/>
    </div>
    <div class="tallies">
      for line in Line.all { <Tally name={line.label} pass={@passes.pass(line)}/> }
    </div>
  </div>
}

// The second half of a double click would land on whichever button had just appeared, and an answer
// can't be taken back.
fn answer(given: Answer, click: PointerEvent) {
  if click.click_count > 1 { return }
  @work.answer(given)
  Window.focus("debrief")
}

fn go_on(click: PointerEvent) {
  if click.click_count > 1 { return }
  @work.go_on()
  Window.focus("lesson-title")
}

view Options() {
  <div class="answers" role="group" aria-labelledby="lesson-title">
    for option in Answer.all {
      <button
        aria-label={option.label}
        aria-describedby="tell-{option.name}"
        on.click={answer(option, event)}
      >
        {option.label}
        <small id="tell-{option.name}">{option.tell}</small>
      </button>
    }
  </div>
}

view Tells() {
  <dl class="tells">
    for option in Answer.all {
      <dt>{option.label}</dt>
      <dd>{option.tell}</dd>
    }
  </dl>
}

view Feedback(reply: Reply, truth: Truth) {
  <div class="debrief verdict" class.right={reply.is_right()} id="debrief" tabindex="-1">
    <h3>{reply.mark()}</h3>
    if not reply.is_right() { <p>"You said “{reply.given.label}”."</p> }
    <p><b>"{reply.right.label}. "</b> {finding.describe(truth)}</p>
    <p><b>"The tell: "</b> {reply.right.tell}</p>
  </div>
  if not @round.is_over() {
    <button class="primary" on.click={go_on(event)}>"Next survey"</button>
  }
}
