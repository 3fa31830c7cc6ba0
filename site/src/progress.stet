// How the call is going: the tally, with the buttons and the list of presses under it.
import ./buttons { Buttons }
import ./game
import ./stars { Stars }
import ./trail { Presses }

pub view Progress() {
  <section class="progress sheet" aria-label="Your progress">
    <Tally/>
    <Buttons><Presses/></Buttons>
    <small class="muted">"With the operator’s help, a try earns one star."</small>
  </section>
}

view Tally() {
  <dl>
    <div><dt>"Presses"</dt><dd>{game.real_phone.presses.size}</dd></div>
    <div><dt>"Par"</dt><dd>{game.par}</dd></div>
    <div>
      <dt>"Your best"</dt>
      <dd>
        if game.best is some(best) { "{best.presses} " <Stars count={best.stars}/> } else { "–" }
      </dd>
    </div>
  </dl>
}
