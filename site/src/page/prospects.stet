// The outlook's part of the panel: the days to choose from, and how the chosen one will end.
import browser
import icons { Drawing, Icon }
import widgets/tabs
import ../block { Shop }
import ../lookahead { Comparison, days_in_view }
import ../outlook { Band, Outlook }
import ../report { liters }
import ../weather
import ./aim
import ./foresight
import ./swatch { Swatch }

pub view Prospects(today: Int, day: Int, found: Comparison?, is_tracing: Bool) {
  <section
    class="outlook"
    aria-label="Outlook"
    on.mount={element.scroll_into_view(block: :nearest)}
  >
    <header>
      <h2><Icon name={icons.binoculars}/>"Outlook for day {day}"</h2>
      <small>"{weather.forecast(day)} mm of rain"</small>
    </header>
    <tabs.Tabs
      id="outlook"
      aria-label="Day"
      items={List.filled_by(days_in_view, k => today + k)}
      selected={day}
      on.select={foresight.choose(value)}
    >
      view label(each) {
        if each == today { "Today" } else { <span class="sr-only">"Day "</span>"{each}" }
      }
    </tabs.Tabs>
    <tabs.Panel id="outlook">
      for shop in Shop.all { <ProspectRow shop={shop} found={found}/> }
      <p class="morning" role="status">
        if found is some(ready) {
          <b>{ready.now.coins.with_noun("coin", "coins")}</b>" the morning after"
        } else {
          <span class="spinner"></span>"Working it out"
        }
      </p>
      <p class="aimed">
        if found is some(ready) { <DeepestHere outlook={ready.now}/> }
      </p>
      if not is_tracing { <Key/> }
    </tabs.Panel>
  </section>
}

// The figure for the cell that the tool is aimed at.
view DeepestHere(outlook: Frozen<Outlook>) {
  if aim.point is some(point) and block.under(point) is some(at) and block.shop_at(at) is none {
    "Here: " <b>"{outlook.deepest_mm(at)} mm"</b> " at its deepest"
    if outlook.heading(at) is some(heading) { ", runs {heading.name}" }
  } else {
    <span class="muted">"Aim at the street for its deepest water."</span>
  }
}

table sample(band: Band) -> Drawing {
  :shallow => icons.dot
  :deep    => icons.slash
  :deepest => icons.x
}

view Key() {
  <ul class="chalk" aria-label="Key to the map's marks">
    for band in Band.all {
      <li class={band.name}><Icon name={sample(band)}/>"{band.from_mm}+ mm"</li>
    }
    <li class="drift"><Icon name={icons.arrow_right}/>"Water runs"</li>
    <li><Icon name={icons.triangle_alert}/>"Door will flood"</li>
  </ul>
}

view ProspectRow(shop: Shop, found: Comparison?) {
  <div class="prospect line">
    <Swatch source={shop.roof}/>
    <span>{shop.label}</span>
    if found is some(ready) {
      (now, before) = (ready.now.flood(shop), ready.before.flood(shop))
      <b>
        if now == 0 { "No flood" } else { {liters(now)} }
      </b>
      if ready.verdict(shop) is some(verdict) {
        <small>
          if before == 0 { "was no flood" } else { "was {liters(before)}" }
        </small>
        <strong class={verdict.name}>{verdict.label}</strong>
      }
    }
  </div>
}
