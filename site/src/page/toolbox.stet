// The tool that the player holds, and the place that they've asked to have traced.
import ../block { Shop }
import ../tools { Tool }
import ../trace { Target }

pub var tool = Tool.trace
pub var target: Target? = none

// A trace dims the street, which would be a nuisance with any other tool.
pub fn choose(chosen: Tool) {
  @tool = chosen
  if chosen != :trace { stop_tracing() }
}

// Asking about the same place again puts the trace away.
pub fn ask_about(asked: Target?) {
  (@tool, @target) = (:trace, if asked == @target { none } else { asked })
}

pub fn trace_doorway(shop: Shop) { (@tool, @target) = (:trace, Target.doorway(shop)) }

pub fn stop_tracing() { @target = none }
