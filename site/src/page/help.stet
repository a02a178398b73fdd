// The dialog that explains what's on the screen.
import icons { Icon }
import widgets/dialog
import widgets/shortcuts { Command }

pub view Help<T: Copy + Equal + Owned>(commands: [Command<T>], on.close) {
  <dialog.Dialog aria-label="How it works" class="help" on.close={on.close()}>
    <div class="words">
      <h2 tabindex="-1" autofocus>"How it works"</h2>
      <ul class="legend">
        <Entry kind="call" title="Calls are thin.">
          "A relay forwards only the first call for a picture, and remembers everyone who asks. Point at one to see."
        </Entry>
        <Entry kind="echo" title="Echoes are broad.">
          "One answer retraces the calls, and divides wherever they joined. The more ranches it's bound for, the broader it is."
        </Entry>
        <Entry kind="ash" title="Unanswered trails turn to ash.">
          "Relays route around a break once they've found it. A ranch tries three times, and more while its relay knows of a way. Another craze starts its count afresh."
        </Entry>
        <Entry kind="storehouse" title="Storehouses keep what passes.">
          "Build up to five, at any relays but the sources. Each keeps three pictures, until a minute after their sources sent them, and answers calls for those at once. Calls meet only the ones on their way, unless they're cut off from the source, when they head for the quickest copy. “From copies” and “mean wait” show what you've gained."
        </Entry>
        // On a phone the button has no label, so its icon stands here.
        <li>
          <Icon name={icons.rotate_ccw}/>
          <span>
            <strong>"Reset totals to measure a change. "</strong>
            "The counts and the mean wait start afresh, and nothing else changes. Requests that are still waiting stay under “asked” and “waiting”, and are counted when they end."
          </span>
        </li>
      </ul>
      <p>
        "Scroll or pinch to zoom. Drag with the right button, or with two fingers, to look around."
      </p>
      <p class="wide-only">
        "Without a mouse, move the tool with the arrows, and hold X to drag it."
      </p>
      <shortcuts.Sheet commands={commands}/>
    </div>
    <footer><button class="primary" on.click={on.close()}>"Close"</button></footer>
  </dialog.Dialog>
}

view Entry(kind: Literal, title: Str, children: view()) {
  <li><i class={kind}></i><span><strong>"{title} "</strong> children()</span></li>
}
