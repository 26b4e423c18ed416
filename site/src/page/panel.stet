// The panel beside the street: the day, the shops, and where each source's water has gone.
import icons { Drawing, Icon }
import ../block
import ../report { Report, ShopReport, SourceReport, liters, percent }
import ../trace { Trace }
import ../weather { Phase, Weather }
import ./findings { Findings }
import ./foresight
import ./ledger { Ledger }
import ./prospects { Prospects }
import ./swatch { Swatch }

table icon(phase: Phase) -> Drawing {
  :festival   => icons.party_popper
  :cloudburst => icons.cloud_rain
  :clearing   => icons.cloud_sun
  :night      => icons.moon
}

pub view Panel(latest: Report, found: Trace?) {
  var shows_ledger = false

  <aside class="panel">
    <h1>"Where the Street Drains"</h1>
    <Day today={latest.weather} dry_days={latest.dry_days}/>
    if foresight.ahead is some(ahead) {
      <Prospects
        today={ahead.today}
        day={ahead.day}
        found={foresight.current}
        is_tracing={found is not none}
      />
    }
    if found is some(traced) { <Findings found={traced}/> }
    <section>
      <header><h2>"Shops"</h2><small>"Water at the door, and the threshold"</small></header>
      for each in latest.shops { <ShopRow state={each}/> }
    </section>
    <section>
      <header>
        <h2>"Water"</h2>
        <small class="key">
          <i class="surface"></i>"Surface"<i class="soil"></i>"Soil"<i class="drains"></i>"Drains"
        </small>
      </header>
      for each in latest.sources { <SourceRow state={each}/> }
      <button class="small" on.click={@shows_ledger = true}>"Count every drop"</button>
    </section>
    if @shows_ledger {
      <Ledger sources={latest.sources} on.close={@shows_ledger = false}/>
    }
  </aside>
}

view Day(today: Weather, dry_days: List<Int>) {
  <section class="day">
    <header>
      <h2><Icon name={icon(today.phase())}/>"Day {today.day}: {today.phase().label}"</h2>
      <small>"{today.forecast()} mm of rain"</small>
    </header>
    <div class="timeline">
      <i style.left="{today.seconds() * 100 / F32(weather.day_seconds)}%"></i>
    </div>
    if dry_days.last() is some(dry) {
      <small class="yesterday">"{dry} of {block.shop_count} shops stayed dry yesterday."</small>
    } else {
      <small class="yesterday">"Keep the shops dry when the cloudburst comes."</small>
    }
  </section>
}

// The gauge has the threshold at its middle.
view ShopRow(state: ShopReport) {
  threshold_mm = state.shop.threshold_mm

  <div class="shop line" class.dry={state.is_dry()} class.flooded={state.is_flooded()}>
    <Swatch source={state.shop.roof}/>
    <span>{state.shop.label}</span>
    <span class="bar gauge" class.over={state.door_depth_mm > threshold_mm}>
      <i style.width="{min(percent(state.door_depth_mm, threshold_mm * 2), 100.0)}%"></i>
    </span>
    <b>
      if state.is_dry() {
        "Dry"
      } else if state.is_flooded() {
        "{liters(state.taken_in)} in"
      } else {
        "{liters(state.inside)} left"
      }
    </b>
  </div>
}

view SourceRow(state: SourceReport) {
  <div class="source line">
    <Swatch source={state.source}/>
    <span>{state.source.label}</span>
    <span class="bar">
      <i class="surface" style.width="{percent(state.tally.surface, state.poured)}%"></i>
      <i class="soil" style.width="{percent(state.tally.soil, state.poured)}%"></i>
      <i class="drains" style.width="{percent(state.tally.drains, state.poured)}%"></i>
    </span>
    <b>{liters(state.poured)}</b>
  </div>
}
