// The dialog that explains the game.
import widgets/dialog
import widgets/shortcuts
import ./keyboard

pub view HelpDialog(on.close) {
  <dialog.Dialog aria-label="The rules" on.close={on.close()}>
    <div class="stack">
      <h2 tabindex="-1" autofocus>"Finish the dipper’s survey"</h2>
      <p>
        "The dipper is a songbird that walks under water. It measured this stream, but only scraps of its notes came back. Give every cell a depth and a speed."
      </p>
      <p class="legend">
        <span><b class="depth">"3"</b>"depth"</span>
        "×"
        <span><b class="speed">"4"</b>"speed"</span>
        "="
        <span><b>"12"</b>"carried"</span>
      </p>
      <ol>
        <li><strong>"Every row carries the same flow."</strong>" Boulders carry nothing."</li>
        <li>
          <strong>"Neighboring depths differ by at most 1,"</strong>
          " across the stream and along it, but not at corners or through boulders. That’s how you tell 3×4 from 4×3."
        </li>
        <li>
          <strong>"Only pairs in the table are used."</strong>" It grows as you go downriver."
        </li>
      </ol>
      <p>
        "There’s one answer, and you never have to guess. Choose a cell, and then a pair from the table. Ink is for answers, and Pencil or a right click is for maybes. A yellow number writes the depth alone."
      </p>
      <div class="wide-only">
        <p>"Or move with the arrows, and type what’s missing, depth first."</p>
        <shortcuts.Sheet commands={keyboard.commands}/>
      </div>
      <button class="primary" on.click={on.close()}>"Wade in"</button>
    </div>
  </dialog.Dialog>
}
