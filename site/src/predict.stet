// The second lesson, in which the soundings stay hidden until the trainee has said how they'll
// curl.
import ./chart { Chart }
import ./curl { Curl }
import ./double_press
import ./drawing { reach }
import ./fan
import ./progress { Progress }
import ./questions
import ./quiz { Guess, Quiz }
import ./result { Face, Shape, Tally }
import ./scene { Fan, Ground, Legend, LostKey, Scene, Ship, Soundings, Water }
import ./sonar { Sea, beam_count }
import ./swath { Swath }
import ./title { Title, lead_to_title }
import ./viewport

var round = Quiz(questions.first_round)

live marks = List.filled_by(@round.questions.size, number => @round.guesses.get(number)?.is_right())
live question = @round.question()
live sea = Sea { water: @question.water }
live readings = sonar.ping(@sea, 0)
live swath = Swath(@readings, @question.assumed)

pub view Predict(on.finish) {
  <div class="brief">
    <Progress marks={@marks}>"Water {@round.position + 1} of {@round.questions.size}"</Progress>
    <Title>{@question.title}</Title>
    <p>{@question.story}</p>
  </div>
  <div class="stage chart-first">
    <Chart real={some(@question.water)} assumed={@question.assumed}></Chart>
    <Picture/>
  </div>
  <div class="controls">
    if @round.guess() is some(guess) { <Feedback guess={guess}/> } else { <Options/> }
    if @round.is_over() {
      <button on.click={on.finish()}>"Next: match two passes"</button>
    }
  </div>
}

view Picture() {
  live is_answered = @round.guess() is not none
  live tracks = fan.tracks(@readings, @question.water)

  <Scene label="A ship's beams over a flat seabed" half_width={reach}>
    <Water profile={@question.water} half_width={reach}/>
    <Fan tracks={@tracks}/>
    <Ground seabed={@sea.seabed} half_width={reach}/>
    if @is_answered { <Soundings swath={@swath} class="arriving"/> }
    view labels() {
      <Ship x={0} half_width={reach}/>
      if not @is_answered { <span class="mystery" aria-hidden="true">"?"</span> }
      <Legend>
        <span class="key seabed-key">"Real seabed"</span>
        if @is_answered { <span class="key dots assumed">"Soundings"</span> }
        <LostKey tracks={@tracks}/>
      </Legend>
    }
  </Scene>
}

table sample_rise(shape: Curl) -> F64 {
  :smile => 12.0
  :flat  => 0.0
  :frown => -12.0
}

table edges(shape: Curl) -> Str {
  :smile => "edges up"
  :flat  => "no curl"
  :frown => "edges down"
}

view Options() {
  <h3 id="ask">"The seabed is flat. How will it come out?"</h3>
  <div class="options" role="group" aria-labelledby="ask">
    for shape in Curl.all {
      <button aria-label={shape.label} on.click={predict(shape)}>
        <Face rise={sample_rise(shape)}/>
        {shape.label}
        <small>{edges(shape)}</small>
      </button>
    }
  </div>
  <details>
    <summary>"Give me a hint"</summary>
    <p>
      "Look at all the shading, from the surface down to the seabed. If most of it has the dashed "
      "line on its right, the ship assumes that sound is faster than it is. That lifts the edges."
    </p>
  </details>
}

fn predict(shape: Curl) {
  @round.predict(shape)
  double_press.ignore_second_half()
  show_curl()
}

action show_curl() {
  restart if running

  await next_draw()
  viewport.focus_without_scrolling("#go-on")
  shows_dots = viewport.shows(".soundings", margin: scene.dot_radius)
  if shows_dots and viewport.shows(".shape h3") { return }
  viewport.scroll_to(["#go-on", ".scene", ".shape"])
}

fn go_on() {
  if @round.is_over() {
    @round = Quiz(questions.made_up_round(Random.below(1_000_000)))
  } else {
    @round.advance()
  }

  lead_to_title()
}

view Feedback(guess: Guess) {
  <Shape swath={@swath}/>
  <p class="feedback" id="feedback">
    if guess.is_right() {
      <b class="success">"You called it. "</b>
    } else {
      <b class="danger">"You said {guess.predicted.name}. "</b>
    }
    {reason(guess.answer, @question.excess_speed())}
  </p>
  <Tally name="{beam_count} beams" swath={@swath}/>
  if @round.is_over() {
    <h3>"You got {@round.score()} of {@round.questions.size} right."</h3>
  }
  <button class="primary" id="go-on" aria-describedby="feedback" on.click={go_on()}>
    if @round.is_over() { "Try another round" } else { "Next water" }
  </button>
}

fn reason(answer: Curl, excess_speed: F64) -> Text {
  average = "On average the assumed profile is {excess_speed.abs().to_fixed(1)} m/s"
  match answer {
    :smile => "{average} too fast. So the ship thinks that its outer beams ran flatter than they did, and puts their ends too high."
    :frown => "{average} too slow. So the ship thinks that its outer beams dived more steeply than they did, and puts their ends too low."
    :flat => "The assumed profile is too fast at some depths and too slow at others, and the errors cancel. A flat seabed doesn't show that a profile is right."
  }
}
