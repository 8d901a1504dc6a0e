// How a track is written in an address, and read back.
import ./pieces { row }

fn link_to(box: Int, letters: Str, is_unaided: Bool) -> Link {
  Link { track: build(levels.all[box], row(letters)), is_unaided }
}

// The box and the letters that a query gives.
fn contents(query: Str) -> Text? {
  read_link(query).map(link => "{link.track.level.id} {spell(link.track.pieces)}")
}

expect link_to(0, "SULLSLL", false).query() == "box=first-climb&track=SULLSLL"
expect link_to(4, "SLLLUs", true).query() == "box=short-measure&track=SLLLUs&unaided=1"
expect link_to(5, "", false).query() == "box=spiral&track="

test "every beginning of every lid's railway reads back from its link" {
  level = levels.all[each(0..levels.all.size)]
  for size in 0..=level.lid.size {
    link = Link { track: build(level, level.lid[..size]), is_unaided: size % 2 == 0 }
    expect read_link(link.query()) == link
  }
}

test "whatever else is in the query is ignored" {
  expect contents("utm_source=mail&track=SLLLUs&&x&box=short-measure") == "short-measure SLLLUs"
  expect contents("box=short%2Dmeasure&track=%53s") == "short-measure Ss"
  expect contents("box=spiral&track=SU&box=summit&track=S") == "spiral SU"
  expect not is_link("") and not is_link("utm_source=mail&inbox=1&tracking=2&unaided=1")
}

test "a link that can't be laid whole gives nothing" {
  for query in [
    "box=nowhere&track=S",
    "box=Spiral&track=S",
    "box=&track=",
    "box=spiral",
    "track=S",
    "box=spiral&track=SXL",
    "box=spiral&track=Sul",
    "box=spiral&track=S+U",
    "box=spiral&track=S%FF",
    "box=first-climb&track=D",
    "box=first-climb&track=SULLSLLs",
    "box=first-climb&track=SULLSLLSDLLSLLS",
    "box=short-measure&track=LLLLLLLLL",
    "box=summit&track={"S".repeat(100_000)}",
  ] {
    expect is_link(query) and read_link(query) is none
  }
}

test "only the whole mark says that a track was unaided" {
  for mark in ["", "&unaided", "&unaided=", "&unaided=0", "&unaid", "&unaided=1"] {
    expect read_link("box=spiral&track=SU{mark}")?.is_unaided == (mark == "&unaided=1")
  }
}
