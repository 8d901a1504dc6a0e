import widgets/dialog
import widgets/toasts
import widgets/tooltips
import ./follow_link
import ./game
import ./keys
import ./progress { Progress }
import ./views/copy_link { BrowserClipboard, Copier, CopyLink }
import ./views/help { Help }
import ./views/report { Report }
import ./views/shelf { Shelf }
import ./views/stage { Stage }
import ./views/strip { Strip }
import ./views/tray { Tray }

with Copier = BrowserClipboard {}

// A box starts over only if the player has agreed, and no other tab has changed its track.
claim before game.start_over() {
  dialog.confirm returned true and game.check_other_tabs returned :same_track
}

// Nor can a control go around that, and clear a box's help in what's saved.
claim before Progress.start_over(_, _) { dialog.confirm returned true }

// A link replaces nothing but a box's opening, unless the player has agreed to lose what's there.
claim before follow_link.lay_linked(_) {
  game.shows_opening returned true
    or (dialog.confirm returned true and game.check_other_tabs returned :same_track)
}

view Page() {
  <div
    class="page light"
    class.opening-link={follow_link.is_opening_link}
    on.keydown={keys.press(event)}
  >
    <header class="masthead">
      <h1>"Close the Mountain Railway"</h1>
      <Shelf/>
      <CopyLink/>
      <Help/>
    </header>
    <main>
      <hgroup class="brief">
        <h2>{game.railway.level.name}</h2>
        <p>{game.railway.level.blurb}</p>
      </hgroup>
      <Tray/>
      <Stage/>
      <Strip/>
      <Report/>
    </main>
    <dialog.ConfirmDialog/>
    <toasts.ToastList/>
    <tooltips.Tooltips/>
  </div>
}
