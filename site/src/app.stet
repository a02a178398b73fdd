// The page: a canvas that fills the window, with words and controls over it.
import browser
import widgets/dialog
import ./page/pointer { Pointer, buttons_of, turn_wheel }
import ./page/readout { Caption, Note, Tally }
import ./page/stage
import ./page/tool_key
import ./page/toolbar { Toolbar }

view Page() {
  var pointer = Pointer()

  // The bars' heights depend on the window and on their words, so they're measured.
  var top_bar = 0
  var bottom_bar = 0

  // A trackpad's pinch comes as the wheel with Ctrl. Like a finger's, it mustn't enlarge the page.
  <main
    class="dark"
    on.keydown={toolbar.hear_key(event)}
    on.keyup={tool_key.hear_release(event)}
    on.wheel={if event.ctrl { event.prevent_default() }}
  >
    <canvas
      role="img"
      aria-label="Canyon country, where calls for pictures merge along relay lines and echoes fan back out."
      on.mount={await stage.play(element)}
      on.pointerdown={stage.order_each(@pointer.press(event))}
      on.pointermove={stage.order_each(@pointer.move(event, buttons_of(event)))}
      on.pointerup={stage.order_each(@pointer.lift(event))}
      on.pointercancel={stage.order(@pointer.cancel(event))}
      on.wheel.prevent={stage.order(turn_wheel(event))}
      on.contextmenu.prevent={}
      on.pointerleave={stage.order(:withdraw)}
    ></canvas>
    <Captions captions={stage.captions}/>
    if stage.note is some(note) {
      <RelayNote note={note} top_bar={@top_bar} bottom_bar={@bottom_bar}/>
    }
    <header on.mount={ResizeObserver(_ => @top_bar = element.offset_height).observe(element)}>
      <hgroup>
        <h1>"One Call, Many Echoes"</h1>
        <p>"When a thousand ranches ask, the source need only hear it once."</p>
      </hgroup>
      <Totals tally={stage.tally}/>
    </header>
    <Toolbar on.mount={ResizeObserver(_ => @bottom_bar = element.offset_height).observe(element)}/>
    <dialog.ConfirmDialog/>
    if stage.has_gpu == false { <p class="notice">"This page needs WebGPU."</p> }
  </main>
}

view Captions(captions: [Caption]) {
  for caption in captions {
    <p
      class="caption"
      style.--x="{F64(caption.at.x)}px"
      style.top="{F64(caption.at.y)}px"
      style.color={caption.picture?.css}
    >
      {caption.text}
    </p>
  }
}

view RelayNote(note: Note, top_bar: Int, bottom_bar: Int) {
  <aside
    class="note"
    style.--x="{F64(note.at.x)}px"
    style.--y="{F64(note.at.y)}px"
    style.--foot="{F64(note.foot)}px"
    style.--top-bar="{top_bar}px"
    style.--bottom-bar="{bottom_bar}px"
  >
    <p>{note.heading}</p>
    for row in note.rows { <p style.color={row.picture.css}>{row.text}</p> }
  </aside>
}

// The style sheet puts an equals sign and plus signs between the first four.
view Totals(tally: Tally) {
  <div class="totals">
    <dl class="requests">
      <div><dt>"asked"</dt><dd>{tally.asked.with_commas()}</dd></div>
      <div><dt>"answered"</dt><dd>{tally.answered.with_commas()}</dd></div>
      <div><dt>"expired"</dt><dd>{tally.expired.with_commas()}</dd></div>
      <div><dt>"waiting"</dt><dd>{tally.waiting.with_commas()}</dd></div>
    </dl>
    <dl class="savings">
      <div><dt>"heard at sources"</dt><dd>{tally.heard.with_commas()}</dd></div>
      <div><dt>"from copies"</dt><dd>{tally.from_copies.with_commas()}</dd></div>
      <div><dt>"mean wait"</dt><dd>{tally.mean_wait_text()}</dd></div>
    </dl>
  </div>
}
