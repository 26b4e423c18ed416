// What a trace has found, in words.
import icons { Icon }
import ../block { Shop }
import ../report { Blame, ShopReport, liters }
import ../trace { Feeder, Trace }
import ./swatch { Swatch }
import ./toolbox

pub view Findings(found: Trace) {
  <section class="findings" aria-label="Where the water came from">
    <header>
      <h2>{heading(found)}</h2>
      <button class="icon ghost small" aria-label="Stop tracing" on.click={toolbox.stop_tracing()}>
        <Icon name={icons.x}/>
      </button>
    </header>
    if found.shop is some(state) { <Verdict state={state}/> }
    for feeder in found.feeders { <FeederRow feeder={feeder}/> }
  </section>
}

fn heading(found: Trace) -> Text {
  state = found.shop
    else return if found.total == 0 {
      "This spot is dry"
    } else {
      "{liters(found.total)} at this spot"
    }

  (name, amount) = (state.shop.noun(), liters(found.total))
  if state.is_dry() { return "The {name} is dry" }
  if state.is_flooded() { "{amount} got into the {name}" } else { "{amount} is left in the {name}" }
}

view Verdict(state: ShopReport) {
  <p class="muted">
    "{state.door_depth_mm} mm stands at its {state.shop.threshold_mm} mm threshold."
  </p>
  for blame in state.blames {
    <p class="blame">{accusation(blame, state.shop)}</p>
  }
  if state.kept_out > 0 {
    <p class="praise">"Its own barrier has kept out {liters(state.kept_out)} today."</p>
  }
}

fn accusation(blame: Blame, soaked: Shop) -> Text {
  opening = match blame.barrier {
    :shop(owner) if owner == soaked => "Its own barrier has"
    :shop(owner) => "The {owner.noun()}'s barrier has"
    :street => "The street's curbs have"
  }

  "{opening} sent {liters(blame.amount)} more in here today."
}

pub fn share_text(feeder: Feeder) -> Text { "{(feeder.share * 100).to_fixed(0)}%" }

view FeederRow(feeder: Feeder) {
  <div class="feeder line">
    <Swatch source={feeder.source}/>
    <span>{feeder.source.label}</span>
    <span class="muted">{share_text(feeder)}</span>
    <b>{liters(feeder.amount)}</b>
  </div>
}
