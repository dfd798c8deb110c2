// The field for opening a round of lesson 4 by its number.
import ./course
import ./deal { RoundNumber, last_round }

pub view RoundPicker(current: RoundNumber, on.open: RoundNumber) {
  var typed = ""
  var is_refused = false

  fn submit() {
    number = course.read_number(@typed)
    @is_refused = number is none
    if number is some(valid) {
      @typed = ""
      on.open(valid)
    }
  }

  <form class="round-picker" on.submit={submit()}>
    <b>"Round {current}"</b>
    <input
      aria-label="Round number"
      aria-invalid={@is_refused}
      placeholder="1–{last_round}"
      inputmode="numeric"
      autocomplete="off"
      value={edit @typed}
      on.input={@is_refused = false}
    />
    <button class="small">"Open round"</button>
    if @is_refused {
      <span class="danger" role="alert">
        "A round's number is a whole number from 1 to {last_round}."
      </span>
    }
  </form>
}
