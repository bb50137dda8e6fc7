// The readings at the side of the hall.
import ../play/sky { Sky }
import ../rules/furnace
import ../rules/hall
import ./session
import ./wording

pub view Swan() {
  sculpture = session.current.hall.fixtures.ice

  <section aria-label="The swan">
    <dl class="figures">
      <div><dt>"Swan left"</dt><dd class="cold">"{sculpture.percent_left()}%"</dd></div>
      <div>
        <dt>"Ice"</dt>
        if sculpture.is_gone() {
          <dd class="hot">"gone"</dd>
        } else {
          <dd class={if sculpture.degrees() < 0 { "cold" } else { "hot" }}>
            {wording.degrees(sculpture.degrees())}
          </dd>
        }
      </div>
      <div>
        <dt>"Outdoors"</dt><dd>{wording.degrees(Sky.at(session.current.ticks).outdoors())}</dd>
      </div>
    </dl>
    if session.best_time is some(ticks) {
      <p class="best-time">"Your best here: {wording.time(ticks)}"</p>
    }
  </section>
}

pub view Furnace() {
  shown = session.current.hall.fixtures.furnace

  <section aria-label="The furnace">
    <h2>
      "Furnace"
      <small>
        <span class="work">"{shown.work} work"</span>
        " · "
        <span class="hot">"{shown.heat} heat"</span>
      </small>
    </h2>
    <div class="gauge">
      <div class="work" style.width="{100 * shown.work / furnace.capacity}%"></div>
      <div class="hot" style.width="{100 * shown.heat / furnace.capacity}%"></div>
    </div>
  </section>
}

// The particles and the energy are counted afresh each time, so a viewer can see that they add up.
pub view Books() {
  inside = session.current.hall

  <footer class="books">
    <p>
      "{inside.particles.size.with_commas()} particles · {inside.fixtures.furnace.spent.with_commas()} squares wiped"
    </p>
    <p>
      "Energy {inside.energy().with_commas()} = {inside.opening_energy.with_commas()} at first {wording.signed(inside.gained)} from outside"
    </p>
  </footer>
}
