// The outlook's part of the panel: the days to choose from, and how the chosen one will end.
import icons { Icon }
import widgets/tabs
import ../block { Shop }
import ../lookahead { Comparison, days_in_view }
import ../report { liters }
import ../weather
import ./foresight
import ./swatch { Swatch }

pub view Prospects(today: Int, day: Int, found: Comparison?) {
  <section class="outlook" aria-label="Outlook">
    <header>
      <h2><Icon name={icons.binoculars}/>"Outlook for day {day}"</h2>
      <small>"{weather.forecast(day)} mm of rain"</small>
    </header>
    <tabs.Tabs
      id="outlook"
      aria-label="Day"
      items={List.filled_by(days_in_view, k => today + k)}
      selected={day}
      on.select={foresight.choose(value)}
    >
      view label(each) {
        if each == today { "Today" } else { <span class="sr-only">"Day "</span>"{each}" }
      }
    </tabs.Tabs>
    <tabs.Panel id="outlook">
      for shop in Shop.all { <ProspectRow shop={shop} found={found}/> }
      <p class="morning" role="status">
        if found is some(ready) {
          <b>{ready.now.coins.with_noun("coin", "coins")}</b>" the morning after"
        } else {
          <span class="spinner"></span>"Working it out"
        }
      </p>
    </tabs.Panel>
  </section>
}

view ProspectRow(shop: Shop, found: Comparison?) {
  <div class="prospect line">
    <Swatch source={shop.roof}/>
    <span>{shop.label}</span>
    if found is some(ready) {
      (now, before) = (ready.now.flood(shop), ready.before.flood(shop))
      <b>
        if now == 0 { "No flood" } else { {liters(now)} }
      </b>
      if ready.verdict(shop) is some(verdict) {
        <small>
          if before == 0 { "was no flood" } else { "was {liters(before)}" }
        </small>
        <strong class={verdict.name}>{verdict.label}</strong>
      }
    }
  </div>
}
