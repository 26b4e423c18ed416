// The tools, the fund that pays for them, and the speed of time.
import icons { Drawing, Icon }
import ../tools { Tool }
import ../works
import ./foresight
import ./game
import ./hands
import ./toolbox

table icon(tool: Tool) -> Drawing {
  :trace   => icons.route
  :hose    => icons.droplets
  :curb    => icons.brick_wall
  :lift    => icons.shovel
  :hollow  => icons.sprout
  :drain   => icons.circle_dot
  :restore => icons.eraser
}

pub view Toolbar() {
  <footer class="toolbar">
    <div class="tools" role="group" aria-label="Tools">
      for tool in Tool.all { <ToolButton tool={tool}/> }
    </div>
    <button
      class="undo"
      disabled={game.latest?.can_undo != true}
      data-tip="Undo your last stroke"
      data-tip-keys="Z"
      on.click={hands.undo()}
    >
      <Icon name={icons.undo_2}/>
      <span>"Undo"</span>
    </button>
    <p class="hint"><span>{toolbox.tool.hint}</span></p>
    <p class="fund">
      <Icon name={icons.coins}/>
      <span>{(game.latest?.coins else 0).with_noun("coin", "coins")}</span>
      if game.latest?.coins_on_their_way is some(waiting) and waiting > 0 {
        <small>"{waiting} on their way"</small>
      }
    </p>
    <div class="row speed">
      <button
        class="icon"
        aria-label="Pause"
        aria-pressed={game.is_paused}
        data-tip="Pause"
        data-tip-keys="P"
        on.click={game.toggle_pause()}
      >
        <Icon name={icons.pause}/>
      </button>
      <button
        class="icon"
        aria-label="Hurry"
        aria-pressed={game.is_hurried}
        data-tip="Hurry"
        data-tip-keys="H"
        on.click={game.toggle_hurry()}
      >
        <Icon name={icons.fast_forward}/>
      </button>
      <button
        class="icon"
        aria-label="Look ahead"
        aria-pressed={foresight.is_on}
        data-tip="Look ahead"
        data-tip-keys="L"
        on.click={foresight.toggle()}
      >
        <Icon name={icons.binoculars}/>
      </button>
    </div>
  </footer>
}

view ToolButton(tool: Tool) {
  <button
    class="tool"
    aria-label={tool.label}
    aria-pressed={toolbox.tool == tool}
    data-tip={tool.hint}
    data-tip-keys="{Int(tool) + 1}"
    on.click={toolbox.choose(tool)}
  >
    <Icon name={icon(tool)}/>
    <span>{tool.label}</span>
    if tool.cover() is some(cover) { <small>"{works.price(cover)}"</small> }
  </button>
}
