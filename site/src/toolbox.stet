// The buttons for the tools and the dyes.
import icons { Icon }
import ./dye { Dye }
import ./session
import ./tools/tool { Tool }

table icon_of(tool: Tool) -> icons.Drawing {
  :move   => icons.hand
  :tank   => icons.square
  :flask  => icons.flask_conical
  :hose   => icons.cable
  :straw  => icons.spline
  :pour   => icons.milk
  :tap    => icons.droplets
  :prime  => icons.syringe
  :bubble => icons.bubbles
  :prick  => icons.pin
  :pinch  => icons.paperclip
  :lid    => icons.gauge
  :pump   => icons.fan
  :valve  => icons.step_forward
  :erase  => icons.eraser
}

pub view Toolbox() {
  <aside class="toolbox">
    <div class="tools" role="group" aria-label="Tools">
      for tool in Tool.all {
        <button
          class="ghost"
          aria-pressed={tool == session.tool}
          data-tip={tool.label}
          data-tip-keys={tool.key.upper_ascii()}
          on.click={session.pick_up(tool)}
        >
          <Icon name={icon_of(tool)}/>
          {tool.label}
        </button>
      }
    </div>
    <div class="dyes" role="group" aria-label="Colors">
      for dye in Dye.all {
        <button
          class="plain dye"
          style.background="rgb({dye.hex >> 16}, {(dye.hex >> 8) & 0xff}, {dye.hex & 0xff})"
          aria-label={dye.label}
          aria-pressed={dye == session.dye}
          on.click={session.choose(dye)}
        ></button>
      }
    </div>
  </aside>
}
