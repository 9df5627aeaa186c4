// Explains the auction to someone who hasn't been in one, and lets them try its main rule.
import ../../share/schedule { max_steps }
import ../../share/securing { secured_tons }
import ../../share/units { Tons }
import ./layout { Shell }
import ./schedule_card { RemainderNote }
import ./show { tons }

view GuideScreen() at "/guide" in Shell {
  <title>"How it works · Quarry Clock"</title>
  <header>
    <hgroup>
      <h1>"How it works"</h1>
      <p>"The price rises round by round, until buyers want no more than the quarry has."</p>
    </hgroup>
  </header>
  <div class="columns guide">
    <ol class="steps">
      <Step title="A price is announced">
        "You say how many tons you'd take in all. No rival sees that, and the auctioneer only sees it once the round has closed."
      </Step>
      <Step title="You secure what your rivals leave">
        "If the others together want less than the supply, the difference is yours at that round's price. It keeps that price, however high the auction goes."
      </Step>
      <Step title="You hold, or cut back">
        "In the next round you can ask for the same or less, but never for less than you've secured. Not answering counts as cutting back to what you've secured."
      </Step>
      <Step title="Demand fits, and it's over">
        "Everyone gets what they last asked for. Any remainder goes to buyers who just cut back, at the price of the round before, and first to those who haven't said that they'd rather not have it. So you can win some or all of the tons that you gave up last, but never at a price that you turned down."
      </Step>
    </ol>
    <Trial/>
  </div>
  <Remainder/>
  <Schedules/>
}

view Remainder() {
  <section class="remainder">
    <h2>"If you'd rather not have the remainder"</h2>
    <p>
      "From round 1 until the auction finishes, you can tick or clear “I'd rather not have any of the remainder”. What counts is how it stands when the last round closes, however you answered."
    </p>
    <ul>
      <li>
        "Those who cut back and haven't ticked it share the remainder first, in proportion to their cuts."
      </li>
      <li>
        "It's a preference, and not a promise. If the remainder is more than their cuts, those who ticked it share the rest, in proportion to theirs. So you may still be sold some or all of the tons you give up."
      </li>
      <li>
        "It isn't an answer. It changes no secured ton and no price, and nobody else sees it, though the final tons may give it away."
      </li>
    </ul>
  </section>
}

view Schedules() {
  <section class="schedules">
    <h2>"A schedule can bid for you"</h2>
    <p>
      "Once you've asked to take part, you can leave up to {max_steps} steps, such as 800 t up to $10.50, 700 t up to $11 and 500 t up to $13. That asks for 800 t at $10, 700 t at $11 and 500 t at $12. Nobody else sees your steps."
    </p>
    <ul>
      <li>
        "It answers each round as it opens, never with more than you may ask for, or less than you've secured. Above its last price, it asks only for what you've secured."
      </li>
      <li>"Its answers count like any others. " <RemainderNote/></li>
      <li>
        "You can correct an answer while the round is open, and the schedule carries on in the next. But a round can be closed as soon as everyone has answered."
      </li>
      <li>
        "You can change or remove it until the auction finishes, which leaves any answer that's already in. It takes the place of a standing price."
      </li>
      <li>
        "It goes on hold if any term but the start time changes, or if you're declined. It then answers nothing until you save it again."
      </li>
    </ul>
  </section>
}

view Step(title: Str, children: view()) {
  <li><h2>{title}</h2><p>children()</p></li>
}

const supply = 1_000

view Trial() {
  var yours: Tons = 600
  var rivals: Tons = 750
  live secured = secured_tons(supply, @yours, @yours + @rivals)

  <div class="card stack trial">
    <h2>"Try a round, with {tons(supply)} for sale"</h2>
    <label>
      <span>"You ask for " <strong>{tons(@yours)}</strong></span>
      <input type="range" aria-label="Your tons" min="0" max="1000" step="50" value={edit @yours}/>
    </label>
    <label>
      <span>"Your rivals together ask for " <strong>{tons(@rivals)}</strong></span>
      <input
        type="range"
        aria-label="Rivals' tons"
        min="0"
        max="1500"
        step="50"
        value={edit @rivals}
      />
    </label>
    <div class="pile" aria-hidden="true">
      <div class="rivals" style.width="{min(@rivals, supply) * 100 / supply}%">"Rivals"</div>
      <div class="yours" style.width="{@secured * 100 / supply}%">"You"</div>
    </div>
    <p role="status">
      <strong>"You secure {tons(@secured)}. "</strong>
      if @yours + @rivals > supply {
        "Demand is over the supply, so the price rises."
      } else {
        "Demand fits, so the auction ends."
      }
    </p>
  </div>
}
