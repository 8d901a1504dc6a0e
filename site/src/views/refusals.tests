// Tries each kind of change all along a line. A model keeps a name on each piece as it's moved
// about, so it knows which ones a refusal should blame.
import test_tabs { BoundingBox, BrowserTab, css, open_tab, wait }
import ../levels
import ../page_helpers { announced, is_inside, line, longest_line, open_helped }
import ../pieces { Piece, row }
import ../track { Fault, build }

with test_tabs

type Attempt = take_out | put_before | swap | move_back

data Named { piece: Piece, name: Text }

fn attempt(tab: BrowserTab, kind: Attempt, at: Size, edit model: List<Named>) {
  label = "Piece {at + 1}, {model[at].piece.noun}"
  new_piece = Named { piece: :right, name: "the new right curve" }
  tab.press_in(if kind == :move_back { "Move {label}" } else { label }, "space")
  match kind {
    :take_out => {
      tab.press("backspace")
      _ = model.remove(at)
    }
    :put_before => {
      tab.click("before {at + 1}")
      tab.press("r")
      model.insert(at, new_piece)
    }
    :swap => {
      tab.press("r")
      model[at] = new_piece
    }
    :move_back => {
      for key in ["home", "space"] { tab.press(key) }
      moved = model.remove(at)
      model.insert(0, moved)
    }
  }
}

fn fault_in(model: [Named]) -> Fault? {
  _ = build(levels.all[3], model.map(it => it.piece)) catch fault { return fault }
  none
}

test "whatever the change, a refusal blames the pieces that are at fault" {
  set_time_limit(120s)
  (kind, letters) = (Attempt.all[each(0..Attempt.all.size)], "SSLRRRURRRUSRS")
  tab = open_helped(levels.all[3].id, letters)
  var refusals = 0
  for at in 1..letters.size {
    var model =
      List.filled_by(letters.size, i => Named { piece: row(letters)[i], name: "piece {i + 1}" })
    attempt(tab, kind, at, edit model)
    said = tab.texts(css(".refusal p")).join("").lower_ascii()
    expect match fault_in(model) {
      some(:hits(culprit, _)) => said.starts_with("{model[culprit].name} would ")
      some(:no_headroom(a, b)) =>
        said.starts_with("{model[a].name} would run into {model[b].name}.")
      else => said == ""
    }

    if said != "" { refusals += 1 }
    tab.press(if said == "" { "ctrl+z" } else { "escape" })
  }

  expect refusals >= 3
}

fn shows_whole_reason(tab: BrowserTab, width: Int, height: Int) -> Bool {
  screen = BoundingBox { x: 0.0, y: 0.0, width: F64(width), height: F64(height) }
  is_inside(tab.bounding_box(css(".refusal p")), screen)
}

// Scrolls down from the top, just far enough to see all of the target.
fn scroll_to_see(tab: BrowserTab, target: Str, height: Int) {
  place = tab.bounding_box(target)
  tab.scroll_by(css("h1"), 0.0, place.y + place.height - F64(height) + 1.0)
  wait(1s)
}

test "on a phone on its side, the reason for not taking a piece out is on the screen" {
  tab = open_tab("/")
  tab.resize(844, 390)
  tab.click("Box 2: The Last Gap")
  scroll_to_see(tab, css(".strip"), 390)
  for target in [css("#piece-5"), "Take out 5"] { tab.click(target) }
  expect line(tab) == "SLLLUUSDDLLLLLRRLRLL"
  expect tab.is_visible("Piece 9 would dig into the ground.") and shows_whole_reason(tab, 844, 390)
}

test "on an upright phone, the reason for not moving a piece is on the screen" {
  (width, height) = each((390, 664), (360, 640))
  tab = open_tab("/?box=summit&track={longest_line}")
  tab.resize(width, height)
  scroll_to_see(tab, css("#piece-35"), height)
  place = tab.bounding_box(css(".strip"))
  tab.drag(css("#piece-35"), css("#piece-1"))
  expect tab.bounding_box(css(".strip")) == place
  expect line(tab) == longest_line and tab.is_visible("Piece 35 would dig into the ground.")
  expect shows_whole_reason(tab, width, height) and not announced(tab).contains("1 of 35")
}

// Box 2's note takes the most room above the table, and a crossing's reason is the longest.
test "on any screen, scrolled anywhere, the whole reason for a refusal is in view" {
  set_time_limit(120s)
  tab = open_helped("last-gap", "SSLLLLLL")
  width = each(320, 390, 844, 1025, 1920)
  for height in [390, 700] {
    tab.resize(width, height)
    for distance in [-5000.0, 150.0, 250.0, 300.0, 5000.0] {
      tab.press("escape")
      tab.point_at(css(".page"), 2.0, 200.0 - tab.bounding_box(css(".page")).y)
      tab.scroll_by(css(".page"), 0.0, distance)
      wait(1s)
      tab.press("l")
      expect tab.has_text(css(".refusal p"), "A crossing needs 2 steps of headroom.")
      expect shows_whole_reason(tab, width, height)
    }
  }
}
