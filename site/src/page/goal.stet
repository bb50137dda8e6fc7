// The banquet's terms, and the verdict when it comes.
import ../play/banquet { Stars, Verdict }
import ./session
import ./wording

pub view Terms() {
  played = session.current

  <section class="banquet" aria-label="The banquet">
    <header>
      <h2>"Banquet on {wording.time(banquet.due)}"</h2>
      <p class="spent">
        "{played.hall.fixtures.furnace.spent.with_commas()} work spent"
        if played.verdict is some(verdict) { " ({verdict.work_spent.with_commas()} by then)" }
      </p>
    </header>
    <ol>
      <Term stars={1}>"The swan is standing"</Term>
      <Term stars={2}>"At least {banquet.swan_wanted(played.scene)}% of it is left"</Term>
      <Term stars={3}>"And at most {banquet.work_allowed.with_commas()} work spent"</Term>
    </ol>
  </section>
}

view Term(stars: Stars, children: view()) {
  is_lost = stars > session.current.stars_in_reach()
  standing = match (session.current.verdict is not none, is_lost) {
    (false, false) => "within reach"
    (false, true) => "out of reach"
    (true, false) => "earned"
    (true, true) => "missed"
  }

  <li class.lost={is_lost}>
    <span class="stars" role="img" aria-label={stars.with_noun("star", "stars")}>
      {"★".repeat(stars)}
    </span>
    <small>{standing}</small>
    <p>children()</p>
  </li>
}

// The game runs on behind this, so it takes neither the focus nor much of the hall.
pub view Announcement(verdict: Verdict) {
  <div class="notice verdict" role="status">
    <div>
      <p>
        <span class="stars" aria-hidden="true">{wording.stars(verdict.stars)}</span>" "
        {wording.headline(verdict.stars)}
      </p>
      <small>
        "{wording.figures(verdict)} {wording.next_star(session.current.scene, verdict.stars)}"
      </small>
    </div>
    <button class="primary" on.click={session.dismiss_verdict()}>"Dismiss"</button>
  </div>
}
