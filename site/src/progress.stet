// How far the trainee is through a round of lesson 2 or 4.

// Each mark says whether an answer was right, and is none until there is one.
pub view Progress(marks: List<Bool?>, children: view()) {
  <div class="progress">
    <span>children()</span>
    <div aria-hidden="true">
      for number, is_right in marks key number {
        <i class.right={is_right == true} class.wrong={is_right == false}></i>
      }
    </div>
  </div>
}
