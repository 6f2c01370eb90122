// What a trip's screen shows around its meals.
import locale
import ../../share/statement { Outcome, Statement }
import ../../src/history { Event }
import ./wording { money }

// `children` are the buttons that act on the total.
pub view Summary(laid_out: Statement, currency: Str, children: view()) {
  <section class="card stack summary" aria-label="Allowance">
    <div>
      <h2>"Allowance"</h2>
      <p class="total">{money(laid_out.total(), currency)}</p>
    </div>
    <dl class="sums">
      <div>
        <dt>"Away for {laid_out.lines.size.with_noun("meal", "meals")}"</dt>
        <dd>{money(laid_out.lines.sum(line => line.rate), currency)}</dd>
      </div>
      <Deduction laid_out={laid_out} outcome={:provided} reason="provided" currency={currency}/>
      <Deduction
        laid_out={laid_out}
        outcome={:on_other_trip}
        reason="on another trip"
        currency={currency}
      />
    </dl>
    children()
  </section>
}

view Deduction(laid_out: Statement, outcome: Outcome, reason: Str, currency: Str) {
  live lines = laid_out.lines.filter(line => line.outcome == outcome)

  if not @lines.is_empty() {
    <div>
      <dt>"{@lines.size} {reason}"</dt>
      <dd>"−{money(@lines.sum(line => line.rate), currency)}"</dd>
    </div>
  }
}

pub view Route(laid_out: Statement) {
  <section class="card stack" aria-label="Itinerary">
    <h2>"Itinerary"</h2>
    <ol class="route">
      <li class="home">
        <strong>"Left"</strong>" "<small>{wording.date_and_time(laid_out.itinerary.left)}</small>
      </li>
      for i, stop in laid_out.itinerary.stops key i {
        <li>
          <strong>{laid_out.place_name(stop.destination_id)}</strong>" "
          <small>{wording.date_and_time(stop.arrived)}</small>
        </li>
      }
      <li class="home">
        <strong>"Returned"</strong>" "
        <small>{wording.date_and_time(laid_out.itinerary.returned)}</small>
      </li>
    </ol>
  </section>
}

pub view History(events: [Event], currency: Str) {
  if not events.is_empty() {
    <section class="card stack" aria-label="History">
      <h2>"History"</h2>
      <ol class="list history">
        for i, step in events key i {
          verb = if step.status is :waiting { "Submitted" } else { step.status.title }
          <li>
            <div>
              <strong>"{verb} by {step.person}"</strong><small>{locale.date_time(step.at)}</small>
            </div>
            if step.status.is_standing() {
              <span class="number">{money(step.total, currency)}</span>
            }
          </li>
        }
      </ol>
    </section>
  }
}
