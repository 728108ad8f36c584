// A project's hours, split into safe, at risk and rework.
import ../../share/hours
import ../../src/logbook { ByCause }
import ../../src/tally { Totals }

pub view TotalsPanel(totals: Totals, by_cause: ByCause) {
  <div class="card totals">
    <dl>
      <div class="safe">
        <dt>"Safe"</dt>
        <dd class="figure">{hours.text(totals.safe)}</dd>
        <dd class="wide-only">"Built on the latest answers"</dd>
      </div>
      <div class="at-risk">
        <dt>"Still at risk"</dt>
        <dd class="figure">{hours.text(totals.at_risk)}</dd>
        <dd class="wide-only">"Waiting for an answer"</dd>
      </div>
      <div class="rework">
        <dt>"Rework"</dt>
        <dd class="figure">{hours.text(totals.rework)}</dd>
        <dd class="cause">"{hours.text(by_cause.wrong_guesses)} from wrong guesses"</dd>
        <dd class="cause">"{hours.text(by_cause.changed_answers)} from changed answers"</dd>
      </div>
    </dl>
    <TotalsBar totals={totals}/>
  </div>
}

// The figures are always beside this, so a screen reader can skip it.
pub view TotalsBar(totals: Totals) {
  <div class="bar" aria-hidden="true">
    if totals.safe > 0 {
      <div class="safe" style.flex-grow="{totals.safe.units}"></div>
    }
    if totals.at_risk > 0 {
      <div class="at-risk" style.flex-grow="{totals.at_risk.units}"></div>
    }
    if totals.rework > 0 {
      <div class="rework" style.flex-grow="{totals.rework.units}"></div>
    }
  </div>
}

pub view TotalsLegend(totals: Totals) {
  <ul class="legend">
    <li class="safe">"{hours.text(totals.safe)} safe"</li>
    <li class="at-risk">"{hours.text(totals.at_risk)} at risk"</li>
    <li class="rework">"{hours.text(totals.rework)} rework"</li>
  </ul>
}
