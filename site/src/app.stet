// The page: a row of examples, the toolbox and the bench.
import browser
import widgets/tabs
import widgets/toasts { ToastList }
import widgets/tooltips { Tooltips }
import ./controls { Books, Controls }
import ./examples { Example }
import ./history
import ./session
import ./toolbox { Toolbox }

view Page() {
  <div
    class="workshop light"
    on.mount={history.watch_commands()}
    on.keydown={controls.press_key(event)}
  >
    <header>
      <h1>"Water That Climbs Hoses"</h1>
      <tabs.Tabs
        id="examples"
        aria-label="Examples"
        items={Example.all}
        selected={session.example}
        on.select={session.open(value)}
      >
        view label(example) { {example.title} }
      </tabs.Tabs>
      <Controls/>
    </header>
    <Toolbox/>
    <tabs.Panel id="examples" class="stage">
      <p class="story">{session.example.story}</p>
      <canvas
        class="holding-{session.tool.name}"
        role="img"
        aria-label="Glass tanks and hoses of colored water, on a tiled wall"
        on.mount={session.show_on(element)}
        on.pointerdown={session.press(event)}
        on.pointermove={session.move(event)}
        on.pointerup={session.release(event)}
        on.pointercancel={session.leave(event)}
        on.pointerleave={session.leave(event)}
      ></canvas>
      if session.has_gpu == false { <p class="alert warning">"This page needs WebGPU."</p> }
    </tabs.Panel>
    <footer>
      <p class="hint">{session.tool.hint}</p>
      <Books/>
    </footer>
    <Tooltips/>
    <ToastList/>
  </div>
}
