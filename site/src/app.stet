import site
import ./explore { Explore }

const config = site.Config { base: "./" }

view Page() {
  <main class="dark">
    <header>
      <hgroup>
        <h1>"The Seabed That Smiles"</h1>
        <p>"How an outdated sound speed profile curls a flat seabed"</p>
      </hgroup>
    </header>
    <div class="lesson"><Explore/></div>
  </main>
}
