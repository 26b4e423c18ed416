// Notices about what has just happened, for a player who wouldn't have thought to look.
import widgets/toasts
import ../block { Shop }
import ../report { Report }
import ../works { Barrier }
import ./toolbox

var day = 1

// The shops whose floods have been announced today.
var announced: List<Shop> = []

pub fn follow(latest: Report) {
  if latest.weather.day != @day {
    (@day, @announced) = (latest.weather.day, [])
    if latest.dry_days.last() is some(dry) { toasts.show(morning_news(dry), duration: 7s) }
  }

  for state in latest.shops {
    culprit = state.culprit() else continue
    if @announced.has(state.shop) { continue }
    @announced.push(state.shop)
    accuse(culprit, state.shop)
  }
}

fn morning_news(dry: Int) -> Text {
  match dry {
    0 => "Every shop was flooded. Today is another day."
    6 => "Every shop stayed dry! The neighborhood gives {dry * works.thanks} coins."
    else => "{dry.with_noun("shop", "shops")} stayed dry, and gave {dry * works.thanks} coins."
  }
}

action accuse(barrier: Barrier, soaked: Shop) {
  overlap if running

  news = match barrier {
    :shop(owner) if owner == soaked => "The {soaked.noun()}'s own barrier is soaking it."
    :shop(owner) => "The {owner.noun()}'s barrier is soaking the {soaked.noun()}."
    :street => "The street's curbs are soaking the {soaked.noun()}."
  }

  if await toasts.show_with_button(news, "Show me", kind: :warning) {
    toolbox.trace_doorway(soaked)
  }
}
