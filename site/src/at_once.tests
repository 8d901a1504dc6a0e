// Tabs that save at the same instant. Each plays in a browser of its own, from the same saves, so
// it can't see what the other writes. Their writes then land in one browser, in any order.
import random
import test_tabs { BrowserTab, css, open_blank_tab, wait }
import ./levels
import ./page_helpers { line, star_note, start_over }
import ./pieces { spell }

with test_tabs

type Saves = Map<Text, Text>
type Play = take_back | finish | peek | restart | look

// All that a player can see of what's saved for a box.
data Standing { letters: Text, name: Text, note: Text }

fn saves_of(tab: BrowserTab) -> Saves {
  Map.of(
    tab.stored_keys(:local),
    key => (key, tab.stored(:local, key) else panic("a key has gone")),
  )
}

fn open_with(saves: Saves, browser: Str) -> BrowserTab {
  tab = open_blank_tab(browser: browser)
  tab.set_frame_rate(1)
  for key, text in saves { tab.store(:local, key, text) }
  tab.visit("/")
  tab
}

fn open_box(tab: BrowserTab, box: Size) { tab.click(css(".shelf button", text: "{box + 1}")) }

fn standing(tab: BrowserTab, box: Size) -> Standing {
  open_box(tab, box)
  name = tab.name_of(css(".shelf button", text: "{box + 1}"))
  Standing { letters: line(tab), name, note: star_note(tab) }
}

// Opens a link that's one piece short of the box's answer.
fn begin(tab: BrowserTab, box: Size, is_unaided: Bool) {
  level = levels.all[box]
  letters = spell(level.lid[..level.lid.size - 1])
  tab.visit("/?box={level.id}&track={letters}{if is_unaided { "&unaided=1" } else { "" }}")
}

fn play(tab: BrowserTab, box: Size, what: Play) {
  open_box(tab, box)
  match what {
    :take_back => tab.press("backspace")
    :finish => tab.press("{levels.all[box].lid.last()?.letter else panic("no lid")}".lower_ascii())
    :peek => tab.press("p")
    :restart => start_over(tab)
    :look => {}
  }
}

// Every way that two tabs' writes can end up. A key that both wrote may keep either text.
fn outcomes(before: Saves, first: Saves, second: Saves) -> List<Saves> {
  var found = [first].list()
  for key, text in second {
    if text == before.get(key) or text == first.get(key) { continue }
    kept = if first.get(key) == before.get(key) { List<Saves>() } else { copy found }
    for edit saves in found { saves[key] = text }
    found += kept
  }

  found
}

test "play in two boxes at once leaves each as its own tab left it" {
  set_time_limit(120s)
  round = each(0..Play.all.size)
  var dice = random.new(round), boxes = List.filled_by(levels.all.size, box => box)
  dice.shuffle(edit boxes)
  earlier = open_with(Map(), "earlier")
  for box in boxes[..2] { begin(earlier, box, dice.below(3) > 0) }
  before = saves_of(earlier)

  plays = [Play.all[round], Play.all[dice.below(Play.all.size)]]
  tabs = [open_with(before, "first"), open_with(before, "second")]
  for i, tab in tabs { play(tab, boxes[i], plays[i]) }
  for i, saves in outcomes(before, saves_of(tabs[0]), saves_of(tabs[1])) {
    later = open_with(saves, "later {i}")
    for j, tab in tabs { expect standing(later, boxes[j]) == standing(tab, boxes[j]) }
  }
}

test "play in one box at once keeps either track, with its help, and every tick and star" {
  set_time_limit(120s)
  (is_unaided, first, second): (Bool, Play, Play) = each(
    (true, :finish, :take_back),
    (true, :finish, :restart),
    (true, :peek, :take_back),
    (false, :finish, :restart),
  )
  earlier = open_with(Map(), "earlier")
  begin(earlier, 0, is_unaided)
  before = saves_of(earlier)

  tabs = [open_with(before, "first"), open_with(before, "second")]
  play(tabs[0], 0, first)
  play(tabs[1], 0, second)
  (one, other) = (standing(tabs[0], 0), standing(tabs[1], 0))
  for i, saves in outcomes(before, saves_of(tabs[0]), saves_of(tabs[1])) {
    kept = standing(open_with(saves, "later {i}"), 0)
    expect kept.letters == one.letters or kept.letters == other.letters
    expect kept.name == one.name

    // Only Start over clears help, and then the track that had it goes too.
    if second != :restart or kept.letters == one.letters { expect kept.note == one.note }
  }
}
