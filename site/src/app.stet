import widgets/dialog
import widgets/toasts
import widgets/tooltips
import ./game
import ./keys
import ./progress { Progress }
import ./views/copy_link { BrowserClipboard, Copier }
import ./views/help { Help }
import ./views/report { Report }
import ./views/shelf { Shelf }
import ./views/stage { Stage }
import ./views/strip { Strip }
import ./views/tray { Tray }

with Copier = BrowserClipboard {}

// A box starts over only if the player has agreed, and no other tab has changed its track.
claim before game.start_over() {
  dialog.confirm returned true and game.catch_up returned false
}

// Nor can a control go around that, and clear a box's help in what's saved.
claim before Progress.start_over(_, _) { dialog.confirm returned true }

view Page() {
  <div class="page light" on.keydown={keys.press(event, strip.is_lifting)}>
    <header class="masthead">
      <h1>"Close the Mountain Railway"</h1>
      <Shelf/>
      <Help/>
    </header>
    <main>
      <hgroup class="brief">
        <h2>{game.railway.level.name}</h2>
        <p>{game.railway.level.blurb}</p>
      </hgroup>
      <Tray/>
      <Stage/>
      <Strip/>
      <Report/>
    </main>
    <dialog.ConfirmDialog/>
    <toasts.ToastList/>
    <tooltips.Tooltips/>
  </div>
}
