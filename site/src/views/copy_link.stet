// The button that copies a link to the track on the table.
import browser
import icons { Icon }
import widgets/dialog
import widgets/toasts
import ../game
import ../link { Link }

// The clipboard is behind a port, so that a test can have it refuse.
pub port Copier {
  write(text: Str) within forever -> copied | refused
}

pub data BrowserClipboard {}

pub BrowserClipboard is Copier {
  fn write(self, text: Str) -> Copier.write {
    if await Clipboard.write(text) { :copied } else { :refused }
  }
}

pub view CopyLink() {
  // The link that the browser wouldn't copy.
  var uncopied: Text? = none

  action copy_link() {
    skip if running

    link = Link { track: game.railway, is_unaided: not game.is_helped }
    address = "{window.location.origin}{window.location.pathname}?{link.query()}"
    if await Copier.write(address) is :copied {
      toasts.show("Link copied.", kind: :success)
    } else {
      @uncopied = address
    }
  }

  <button class="ghost" aria-label="Copy link" on.click={copy_link()}>
    <Icon name={icons.link}/>
    <span class="wide-only">"Copy link"</span>
  </button>
  if @uncopied is some(address) {
    <dialog.Dialog aria-label="Copy this link" on.close={@uncopied = none}>
      <h2>"Copy this link"</h2>
      <p>"This browser wouldn't copy it for you."</p>
      <textarea
        aria-label="Link"
        readonly
        autofocus
        value={address}
        on.mount={element.select()}
      ></textarea>
      <footer><button on.click={@uncopied = none}>"Close"</button></footer>
    </dialog.Dialog>
  }
}
