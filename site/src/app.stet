// The page: a row of examples, the toolbox and the bench.
import browser
import widgets/tabs
import widgets/toasts { ToastList }
import widgets/tooltips { Tooltips }
import ./controls { Books, Controls }
import ./examples { Example }
import ./frames
import ./history
import ./pointer
import ./session
import ./toolbox { Toolbox }

view Page() {
  <div
    class="workshop light"
    on.mount={history.watch_commands()}
    on.keydown={controls.press_key(event)}
  >
    <header>
      <h1>"Water That Climbs Hoses"</h1>
      <tabs.Tabs
        id="examples"
        aria-label="Examples"
        items={Example.all}
        selected={session.example}
        on.select={session.open(value)}
      >
        view label(example) { {example.title} }
      </tabs.Tabs>
      <Controls/>
    </header>
    <Toolbox/>
    <tabs.Panel id="examples" class="stage">
      <p class="story">{session.example.story}</p>
      <canvas
        class="holding-{session.tool.name}"
        role="img"
        aria-label="Glass tanks and hoses of colored water, on a tiled wall"
        on.mount={frames.show_on(element)}
        on.pointerdown={pointer.press(event)}
        on.pointermove={pointer.move(event)}
        on.pointerup={pointer.release(event)}
        on.pointercancel={pointer.leave(event)}
        on.pointerleave={pointer.leave(event)}
      ></canvas>
      if frames.has_gpu == false { <p class="alert warning">"This page needs WebGPU."</p> }
    </tabs.Panel>
    <footer>
      <p class="hint">{session.tool.hint}</p>
      <Books/>
    </footer>
    <Tooltips/>
    <ToastList/>
  </div>
}
