// What the page does when it's opened at a link.
import router
import widgets/toasts
import ./game
import ./link { Link, is_link, read_link }
import ./questions { ask_first }

pub var is_opening_link = false

task open_link {
  (before_fragment, _) = router.url.cut('#')
  (path, some(query)) = before_fragment.cut('?') else return
  if not is_link(query) { return }
  if read_link(query) is some(link) {
    @is_opening_link = true
    await follow(link)
    @is_opening_link = false
  } else {
    // This stays until it's dismissed, since a link may open in a tab that nobody is looking at.
    toasts.show("That link doesn't hold a track that can be laid.", kind: :error, duration: 0s)
  }

  router.replace(Href.on_this_site(path) else "/")
}

// Returns once the link is dealt with, whether or not its track was laid.
fn follow(link: Link) {
  game.open_box(link.track.level)
  if game.railway.pieces == link.track.pieces { return }
  if game.shows_opening() {
    lay_linked(link)
  } else {
    await ask_first("Replace your track with the link's?", "Replace", () => lay_linked(link))
  }
}

// A link that isn't marked unaided may carry a track that had help, even past Start over.
pub fn lay_linked(link: Link) { game.put_down(link.track, had_help: not link.is_unaided) }
