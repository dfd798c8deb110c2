// The background that goes under every lesson.

pub view Primer() {
  <footer class="primer">
    <section>
      <h2>"Why beams bend"</h2>
      <p>
        "Sound goes about 1450 m/s in freezing seawater, and 1550 m/s in the tropics. A slanting "
        "beam always bends toward the slower water, as light does in a lens. The beam that goes "
        "straight down doesn't bend at all."
      </p>
    </section>
    <section>
      <h2>"Why the seabed curls"</h2>
      <p>
        "A sonar measures times, and not depths. It works out each beam's path from a profile that "
        "was measured earlier. If that's " <b>"too fast, the seabed smiles"</b> ", and if it's "
        <b>"too slow, it frowns"</b>
        ". Beams near 45° come out about right, and the outermost are the worst."
      </p>
    </section>
    <section>
      <h2>"How to catch it"</h2>
      <p>
        "A real valley stays where it is, but a false one follows the ship. So look for ridges or "
        "troughs that run along your survey lines, and for neighboring passes that cross in an X "
        "where they overlap. A tilted sonar can make an X too, and a wrong tide makes a step, so "
        "check both sides of a pass before you blame the profile."
      </p>
    </section>
    <p class="small-print">
      "Depths are stretched in the pictures, most of all in lesson 4, which leaves out the water "
      "above the soundings. The waters differ more than most real ones do. The sea here changes only "
      "with depth, and a probe on the hull always knows the speed at the surface. The ship never "
      "rolls, but in lesson 4 its sonar may be fixed at a tilt, or one pass may use the wrong tide. "
      "The sonar listens for half a second."
    </p>
  </footer>
}
