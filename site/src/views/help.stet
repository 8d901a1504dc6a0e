// The rules of the game, as a leaflet in the box would give them.
import icons { Icon }
import widgets/dialog
import widgets/shortcuts
import ../keys
import ../laid { headroom }

pub view Help() {
  var is_open = false

  <button class="ghost" aria-label="How to play" on.click={@is_open = true}>
    <Icon name={icons.book_open}/>
    <span class="wide-only">"How to play"</span>
  </button>
  if @is_open {
    <dialog.Dialog class="leaflet" aria-label="The rules" on.close={@is_open = false}>
      <header>
        <h2>"How to play"</h2>
        <button on.click={@is_open = false}>"Close"</button>
      </header>
      <Rules/>
      <shortcuts.Sheet class="wide-only" commands={keys.commands}/>
    </dialog.Dialog>
  }
}

view Rules() {
  <ul>
    <li>
      <strong>"Use every piece "</strong>
      "in one circuit from the flag. Curves and ramps go either way round, and left means the driver's left."
    </li>
    <li>
      <strong>"Pass every station. "</strong>
      "Run a straight or a curve through its dashed ring, at its own height. Each cog ramp is one step, and each height has a color."
    </li>
    <li>
      <strong>"Leave headroom. "</strong>
      "Track can cross itself only with {headroom} steps to spare, at both ends of both pieces. A lake needs just one."
    </li>
    <li>
      <strong>"Close it exactly. "</strong>
      "A near miss never counts. If the gap has a √2 in it, only curves and diagonals can cancel that."
    </li>
    <li>
      <strong>"Not sure? "</strong>
      "“Get a hint” counts the ways to finish your line, and can show the next piece. If there's no way, it crosses out the pieces to take back."
    </li>
    <li>
      <strong>"Stuck? "</strong>
      "“Find a repair” tries every way to add, swap or take out up to three pieces. The lid shows one whole answer."
    </li>
    <li>
      <strong>"Earn a star "</strong>
      "by finishing a box without seeing a hint, a repair or the lid. Once you've had help, only “Start over” lets you try again. A star is yours for good."
    </li>
    <li>
      <strong>"Take it with you. "</strong>
      "“Copy link” gives an address that opens this box and track in any browser. It asks before it replaces a track of your own. Opening it counts as help, unless it was copied from a box that had none."
    </li>
  </ul>
}
