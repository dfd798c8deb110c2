// The third lesson, in which the sea is hidden, and two passes have to be made to agree.
import ./chart { Chart, Handles }
import ./double_press
import ./drawing { deepest, reach }
import ./fan
import ./gaps { GapChart }
import ./hint
import ./job { Job }
import ./overlap { station_spacing }
import ./pair
import ./result { Tally }
import ./scene { Fan, Ground, Legend, Scene, Ship, Soundings, Water }
import ./sites
import ./slider { Slider }
import ./sonar { Sea }
import ./title { Title, lead_to_title }
import ./verdict { Hint, Verdict }
import ./wording { at_most }

// Each site keeps its own job, so that nothing is lost by looking at another.
var jobs: List<Job> = sites.all.map(site => Job(site))
var chosen = 0

live current = @jobs[@chosen]
live passes = @current.passes()
live both_passes = [@passes.left, @passes.right]
live is_locked = @current.stage == :signed_off
live half_width = reach + @current.spacing / 2

// Until the sea is revealed, the picture shows the water as the ship believes it to be.
live shown_water = @current.revealed_sea()?.water else @current.assumed

// The gesture that may still add to the chosen site's last step. It's none after a button.
var open_gesture: Int? = none

// Every change but Undo's comes through here, and a step ends just as the next one begins.
fn change_job(gesture: Int?, change: fn(edit Job)) {
  is_same_step = gesture is not none and gesture == @open_gesture
  if not is_same_step { @jobs[@chosen].end_step() }
  @open_gesture = gesture
  change(edit @jobs[@chosen])
}

// All that one gesture does to the sliders is one step.
fn by_slider(change: fn(edit Job)) { change_job(slider.gesture_number(), change) }

// A button's press is a step of its own, even if a slider is being held.
fn by_button(change: fn(edit Job)) { change_job(none, change) }

fn choose(number: Int) {
  @open_gesture = none
  @chosen = number
}

pub view Agree(on.finish) {
  <div class="brief">
    <SitePicker/>
    <Title>"Make the passes agree"</Title>
    <p>"You can't see the seabed, but you can survey it twice. {@current.site.story}"</p>
    <SpacingSlider/>
  </div>
  <div class="stage two-passes">
    <Chart real={@current.revealed_sea()?.water} assumed={@current.assumed}>
      if not @is_locked {
        <Handles
          profile={@current.assumed}
          source={:assumed}
          on.move={by_slider(work => work.assume(value.applied_to(work.assumed)))}
        />
      }
    </Chart>
    <Picture/>
    <Shifter/>
    <GapChart
      overlap={@passes.overlap}
      left={@passes.left.name}
      right={@passes.right.name}
      half_width={@half_width}
    />
  </div>
  <div class="controls">
    <div class="row">
      <button
        class="small"
        disabled={@is_locked or @current.assumed == @current.site.stale}
        on.click={by_button(work => work.assume(work.site.stale))}
      >
        "Use the old profile"
      </button>
      <Undo/>
    </div>
    <Verdict overlap={@passes.overlap}/>
    if @current.revealed_sea() is some(sea) {
      <Debrief sea={sea} on.finish={on.finish()}/>
    } else {
      <Decision/>
    }
    <div>
      for pass in @both_passes { <Tally name={pass.name.label} swath={pass.swath}/> }
    </div>
  </div>
}

view Undo() {
  <button class="small" disabled={not @current.can_undo()} on.click={@jobs[@chosen].undo()}>
    "Undo"
  </button>
}

view SitePicker() {
  fn pick(number: Int) {
    choose(number)
    double_press.ignore_second_half()
  }

  <div class="segmented sites" role="group" aria-label="Site">
    for number, listed in @jobs key number {
      <button aria-pressed={number == @chosen} on.click={pick(number)}>
        {listed.site.name}
        if listed.has_tick { <span class="success">"✓"</span> }
      </button>
    }
  </div>
}

view Picture() {
  <Scene label="The soundings of two passes, side by side" half_width={@half_width}>
    <Water profile={@shown_water} half_width={@half_width}/>
    for pass in @both_passes {
      <Fan class={pass.name.color_class} tracks={fan.tracks(pass.readings, @shown_water)}/>
    }
    if @current.revealed_sea() is some(sea) {
      <Ground seabed={sea.seabed} half_width={@half_width}/>
    }
    for number, gap in @passes.overlap.gaps key number {
      <rect
        class="shared"
        x={gap.x - F64(station_spacing) / 2.0}
        width={station_spacing}
        height={deepest}
      />
    }
    for pass in @both_passes {
      <Soundings class={pass.name.color_class} swath={pass.swath}/>
    }
    view labels() {
      if @current.stage == :working { <div class="murk"></div> }
      for pass in @both_passes {
        <Ship class={pass.name.color_class} x={pass.ship_x} half_width={@half_width}/>
      }
      <Legend>
        for pass in @both_passes {
          <span class="key dots {pass.name.color_class}">{pass.name.label}</span>
        }
        if @current.stage == :working {
          <span>"Water and beams are as assumed"</span>
        } else {
          <span class="key seabed-key">"Real seabed"</span>
        }
      </Legend>
    }
  </Scene>
}

const shifts = [-5, -1, 1, 5]

fn shift(change: Int) {
  if @current.assumed.shifted(change) is some(moved) { by_button(work => work.assume(moved)) }
}

view Shifter() {
  live blocked = shifts.filter(change => @current.assumed.shifted(change) is none)

  <div class="shifter" role="group" aria-labelledby="shifter-label">
    <span id="shifter-label">"Shift the whole profile, m/s"</span>
    for change in shifts {
      <button class="small" disabled={@is_locked or @blocked.has(change)} on.click={shift(change)}>
        if change < 0 { "−{-change}" } else { "+{change}" }
      </button>
    }
    <span role="status">
      if not @is_locked and not @blocked.is_empty() { "A handle is at or near the chart's edge." }
    </span>
  </div>
}

view SpacingSlider() {
  live spacing: Int = @current.spacing

  <label class="spacing">
    <span>"Distance between passes" <b>"{@spacing} m"</b></span>
    <Slider
      aria-label="Distance between passes"
      min={pair.closest}
      max={pair.farthest}
      step={pair.spacing_step}
      disabled={@is_locked}
      number={@spacing}
      on.slide={by_slider(work => work.space(value))}
    />
  </label>
}

// These replace the button that was pressed, so they give the focus somewhere to go.
fn sign_off() {
  by_button(work => work.sign_off())
  Window.focus("debrief")
}

fn give_up() {
  by_button(work => work.give_up())
  Window.focus("debrief")
}

fn start_over() {
  by_button(work => work.start_over())
  lead_to_title()
}

fn next_site() {
  choose(@chosen + 1)
  lead_to_title()
}

view PracticeNote() {
  if @current.is_practice {
    <p class="practice">
      "This is practice, because you've seen this sea. "
      if @current.has_tick { "The tick that you earned stays." } else { "It earns no tick." }
    </p>
  }
}

view Decision() {
  live verdict = @passes.overlap.verdict()

  <PracticeNote/>
  <div class="row">
    <button class="primary" disabled={@verdict != :agree} on.click={sign_off()}>
      "Sign off the survey"
    </button>
    <button class="ghost" on.click={give_up()}>"Give up and look"</button>
  </div>
  if @verdict == :disagree {
    <Hint overlap={@passes.overlap} way={hint.helpful_shift(@passes, @current.assumed)}/>
  }
}

view Debrief(sea: Sea, on.finish) {
  <div class="debrief" id="debrief" tabindex="-1">
    <p>
      <b>
        if @is_locked { "Signed off. " } else { "Here's the real sea. " }
      </b>
      "Every sounding is within "
      <span class="number">{at_most(@passes.worst_error(sea))}</span>
      " of the real seabed. "
      if @is_locked { {@current.site.moral} } else { "Try dragging onto the real profile." }
    </p>
    <PracticeNote/>
    if @is_locked and @current.assumed != sea.water {
      <p class="muted">
        "Your profile isn't the real one. Many others would have agreed too, and agreement can't "
        "vouch for soundings outside the overlap. So a real crew would measure the water again."
      </p>
    }
  </div>
  <div class="row">
    if @chosen + 1 < @jobs.size {
      <button class="primary" on.click={next_site()}>"Next site"</button>
    } else {
      <button class="primary" on.click={on.finish()}>"Next: spot the fault"</button>
    }
    <button on.click={start_over()}>"Start this site over"</button>
  </div>
}
