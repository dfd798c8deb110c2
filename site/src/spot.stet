// The fourth lesson, in which the trainee says what's wrong with a survey, if anything.
import ./close_up { CloseUp, Keys, Overlaps }
import ./course { Course, Position }
import ./deal { RoundNumber }
import ./double_press
import ./fault { Truth }
import ./finding
import ./progress { Progress }
import ./puzzle { Reply }
import ./result { Tally }
import ./round_picker { RoundPicker }
import ./summary { Replies }
import ./survey { Line }
import ./tell { Answer }
import ./title { Title, lead_to_title }
import ./zoom

var work = Course()

live round = @work.round()
live asked = @round.puzzle()
live passes = @asked.survey()
live revealed = @asked.revealed()

// Once she has answered, there's room for the real seabed, and correcting the fault won't move it.
live depths = match @revealed {
  some(truth) => zoom.around([truth.survey(), truth.corrected()])
  none => zoom.around([@passes])
}

pub view Spot() {
  <div class="brief">
    // The key clears a refusal once she moves on.
    <RoundPicker
      key={(@work.number, @round.position, @round.shows_summary)}
      current={@work.number}
      on.open={open_round(value)}
    />
    <Progress marks={@round.puzzles.map(listed => listed.reply?.is_right())}>
      if @round.shows_summary {
        "All answered"
      } else {
        "Survey {@round.position + 1} of {@round.puzzles.size}"
      }
    </Progress>
    if @round.shows_summary { <Score/> } else { <Question/> }
  </div>
  if @round.shows_summary {
    <Replies
      replies={@round.puzzles.filter_map(listed => listed.reply)}
      on.look={look_again(value)}
    />
  } else {
    <Stage/>
  }
  <div class="controls">
    if @asked.reply is none {
      <Options/>
    } else {
      <WayOn/>
      <Tells/>
    }
  </div>
}

view Question() {
  <Title>"What's wrong, if anything?"</Title>

  // On a phone this is above the picture, so she goes on from it to the seabed and the switch.
  if @asked.reply is some(reply) and @revealed is some(truth) {
    <Feedback reply={reply} truth={truth}/>
  } else {
    <p>"The middle pass was run the other way. Compare each pass's edges with its neighbor."</p>
  }
}

view Score() {
  <Title>"Summary of round {@work.number}"</Title>
  <p>
    "You got {@round.score()} of {@round.puzzles.size} right, {@round.right_with_help()} with help."
  </p>
}

view WayOn() {
  if @round.shows_summary {
    <button class="primary" on.click={open_round(@work.next_number())}>
      "Next: round {@work.next_number()}"
    </button>
  } else {
    <button class="primary" on.click={go_on()}>
      if @round.is_over() { "See the summary" } else { "Next survey" }
    </button>
  }
}

view Stage() {
  <div class="stage three-passes">
    <CloseUp passes={@passes} depths={@depths} real_seabed={@revealed?.sea.seabed}/>
    <div class="under-picture">
      <Keys shows_seabed={@revealed is not none}/>
      <Aid/>
    </div>
    if @asked.shows_gaps { <Overlaps passes={@passes}/> }
    <div class="tallies">
      for line in Line.all {
        <Tally name={line.pass_name.label} swath={@passes.swath(line)}/>
      }
    </div>
  </div>
}

view Aid() {
  if not @asked.shows_gaps {
    <div class="row">
      <span class="muted" id="cost">"This marks your answer “with help”."</span>
      <button class="small" aria-describedby="cost" on.click={show_gaps()}>"Show the gaps"</button>
    </div>
  } else if @revealed is none {
    <span class="practice">"Your answer will be marked “with help”."</span>
  } else if @revealed?.fault is not none {
    <label>
      <input
        type="checkbox"
        role="switch"
        checked={@asked.is_corrected}
        on.change={@work.set_corrected(checked)}
      />
      "Correct the fault"
    </label>
  }
}

fn answer(given: Answer) {
  @work.answer(given)
  double_press.ignore_second_half()
  Window.focus("debrief")
}

fn show_gaps() {
  @work.show_gaps()
  Window.focus("overlaps")
}

fn go_on() {
  @work.go_on()
  lead_to_title()
}

fn open_round(number: RoundNumber) {
  @work.open(number)
  lead_to_title()
}

fn look_again(position: Position) {
  @work.look_again(position)
  lead_to_title()
}

view Options() {
  <div class="answers" role="group" aria-labelledby="lesson-title">
    for option in Answer.all {
      <button
        aria-label={option.label}
        aria-describedby="tell-{option.name}"
        on.click={answer(option)}
      >
        {option.label}
        <small id="tell-{option.name}">{option.tell}</small>
      </button>
    }
  </div>
}

view Tells() {
  <dl class="tells">
    for option in Answer.all {
      <dt>{option.label}</dt>
      <dd>{option.tell}</dd>
    }
  </dl>
}

view Feedback(reply: Reply, truth: Truth) {
  <div class="debrief verdict" class.right={reply.is_right()} id="debrief" tabindex="-1">
    <h3>{reply.mark()}</h3>
    if not reply.is_right() { <p>"You said “{reply.given.label}”."</p> }
    <p><b>"{reply.right.label}. "</b> {finding.describe(truth)}</p>
    <p><b>"The tell: "</b> {reply.right.tell}</p>
  </div>
}
