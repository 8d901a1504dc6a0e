import router
import widgets/dialog
import widgets/toasts
import widgets/tooltips
import ./game
import ./keys
import ./link { is_link, read_link }
import ./progress { Progress }
import ./views/copy_link { BrowserClipboard, Copier, CopyLink }
import ./views/help { Help }
import ./views/report { Report }
import ./views/shelf { Shelf }
import ./views/stage { Stage }
import ./views/strip { Strip }
import ./views/tray { Tray }

with Copier = BrowserClipboard {}

// A box starts over only if the player has agreed, and no other tab has changed its track.
claim before game.start_over() {
  dialog.confirm returned true and game.catch_up returned false
}

// Nor can a control go around that, and clear a box's help in what's saved.
claim before Progress.start_over(_, _) { dialog.confirm returned true }

// A link replaces nothing but a box's opening, unless the player has agreed to lose what's there.
claim before game.lay_linked(_) {
  game.shows_opening returned true
    or (dialog.confirm returned true and game.catch_up returned false)
}

var is_opening_link = false

task open_link {
  (before_fragment, _) = router.url.cut('#')
  (path, some(query)) = before_fragment.cut('?') else return
  if not is_link(query) { return }
  if read_link(query) is some(link) {
    @is_opening_link = true
    await game.follow_link(link)
    @is_opening_link = false
  } else {
    // This stays until it's dismissed, since a link may open in a tab that nobody is looking at.
    toasts.show("That link doesn't hold a track that can be laid.", kind: :error, duration: 0s)
  }

  router.replace(Href.on_this_site(path) else "/")
}

view Page() {
  <div
    class="page light"
    class.opening-link={@is_opening_link}
    on.keydown={keys.press(event, strip.is_lifting)}
  >
    <header class="masthead">
      <h1>"Close the Mountain Railway"</h1>
      <Shelf/>
      <CopyLink/>
      <Help/>
    </header>
    <main>
      <hgroup class="brief">
        <h2>{game.railway.level.name}</h2>
        <p>{game.railway.level.blurb}</p>
      </hgroup>
      <Tray/>
      <Stage/>
      <Strip/>
      <Report/>
    </main>
    <dialog.ConfirmDialog/>
    <toasts.ToastList/>
    <tooltips.Tooltips/>
  </div>
}
