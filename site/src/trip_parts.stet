// The heading and the side column, which a traveler's screen and an approver's share.
import locale
import ../../share/itinerary { Itinerary }
import ../../share/statement { Outcome, Statement }
import ../../share/status { Status }
import ../../src/history { Amendment, Event, Versions }
import ./shown_statement { ShownStatement }
import ./trip_link { Section, TripLink }
import ./wording { StatusBadge, money }

// `traveler` says whose trip it is, and `children` are the buttons beside the heading.
pub view TripHeading(
  id: Str,
  route: Itinerary,
  status: Status,
  versions: Versions,
  traveler: view(),
  children: view(),
) {
  <header>
    <hgroup>
      <h1>{route.purpose}</h1>
      <p class="row">
        <StatusBadge current={status}/>
        <VersionBadge versions={versions}/>
        traveler()
        <span>{wording.date_range(route.left.date, route.returned.date)}</span>
      </p>
      <p class="reference"><small>"Reference {id}"</small></p>
    </hgroup>
    children()
  </header>
}

// `children` are the buttons that act on the total.
pub view SideColumn(
  section: Section,
  id: Str,
  shown: ShownStatement,
  amendment: Amendment?,
  versions: Versions,
  events: [Event],
  children: view(),
) {
  <aside class="stack">
    <Summary shown={shown} amendment={amendment}>children()</Summary>
    <VersionList versions={versions} section={section} id={id} currency={shown.currency}/>
    <Route laid_out={shown.laid_out}/>
    <History events={events} currency={shown.currency}/>
  </aside>
}

view Summary(shown: ShownStatement, amendment: Amendment?, children: view()) {
  <section class="card stack summary" aria-label="Allowance">
    <div>
      <h2>"Allowance"</h2>
      <p class="total">{shown.money(shown.laid_out.total())}</p>
    </div>
    <dl class="sums">
      <div>
        <dt>"Away for {shown.laid_out.lines.size.with_noun("meal", "meals")}"</dt>
        <dd>{shown.money(shown.laid_out.lines.sum(line => line.rate))}</dd>
      </div>
      <Deduction shown={shown} outcome={:provided} reason="provided"/>
      <Deduction
        shown={shown}
        outcome={:on_other_trip}
        reason={
          if shown.as_of is :now { "on another trip" } else { "on another claim when submitted" }
        }
      />
    </dl>
    if amendment is some(corrected) {
      <dl class="sums difference">
        <div><dt>"Accepted before"</dt><dd>{shown.money(corrected.was.total())}</dd></div>
        <div>
          <dt>"Difference"</dt>
          <dd><strong>{shown.money(shown.laid_out.total() - corrected.was.total())}</strong></dd>
        </div>
      </dl>
    }
    children()
  </section>
}

view Deduction(shown: ShownStatement, outcome: Outcome, reason: Str) {
  live lines = shown.laid_out.lines.filter(line => line.outcome == outcome)

  if not @lines.is_empty() {
    <div>
      <dt>"{@lines.size} {reason}"</dt>
      <dd>{shown.money(-@lines.sum(line => line.rate))}</dd>
    </div>
  }
}

view Route(laid_out: Statement) {
  <section class="card stack" aria-label="Itinerary">
    <h2>"Itinerary"</h2>
    <ol class="route">
      <li class="home">
        <strong>"Left"</strong>" "<small>{wording.date_and_time(laid_out.itinerary.left)}</small>
      </li>
      for i, stop in laid_out.itinerary.stops key i {
        <li>
          <strong>{laid_out.place_name(stop.destination_id)}</strong>" "
          <small>{wording.date_and_time(stop.arrived)}</small>
        </li>
      }
      <li class="home">
        <strong>"Returned"</strong>" "
        <small>{wording.date_and_time(laid_out.itinerary.returned)}</small>
      </li>
    </ol>
  </section>
}

// Says which version or correction is on the screen. A claim that's never been corrected has no
// need.
view VersionBadge(versions: Versions) {
  if versions.shown is some(number) {
    if versions.accepted.size > 1 or versions.correction is not none {
      <span class="badge">"Version {number} of {versions.accepted.size}"</span>
    }
  } else if versions.correction is not none {
    <span class="badge">"Correction of version {versions.accepted.size}"</span>
  }
}

view VersionList(versions: Versions, section: Section, id: Str, currency: Str) {
  if versions.accepted.size > 1 or versions.correction is not none {
    <section class="card stack" aria-label="Versions">
      <h2>"Versions"</h2>
      <ol class="list versions">
        for kept in versions.accepted {
          <li>
            <div>
              <TripLink
                section={section}
                id={id}
                version={kept.version}
                aria-current={if versions.shown == kept.version { "page" }}
              >
                "Version {kept.version}"
              </TripLink>
              <small>"Accepted {locale.moment_date(kept.at)}"</small>
              if kept.version == versions.accepted.size { <small>"This version stands."</small> }
            </div>
            <span class="number">{money(kept.total, currency)}</span>
          </li>
        }
        if versions.correction is some(current) {
          <li>
            <div>
              <TripLink
                section={section}
                id={id}
                aria-current={if versions.shown is none { "page" }}
              >
                "Correction"
              </TripLink>
            </div>
            <StatusBadge current={current}/>
          </li>
        }
      </ol>
    </section>
  }
}

view History(events: [Event], currency: Str) {
  if not events.is_empty() {
    <section class="card stack" aria-label="History">
      <h2>"History"</h2>
      <ol class="list history">
        for i, step in events key i {
          verb = match step.status {
            :waiting if step.reason.is_empty() => "Submitted"
            :waiting => "Correction submitted"
            else => step.status.title
          }
          <li>
            <div>
              <strong>"{verb} by {step.person}"</strong><small>{locale.date_time(step.at)}</small>
              if not step.reason.is_empty() { <small class="reason">{step.reason}</small> }
            </div>
            if step.status.is_standing() {
              <span class="number">{money(step.total, currency)}</span>
            }
          </li>
        }
      </ol>
    </section>
  }
}
