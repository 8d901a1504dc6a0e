// A track as the query of an address, as in "box=first-climb&track=SULLSLL".
import url { Param }
import ./levels
import ./pieces { letters_read_back, parse, spell }
import ./track { Track, build }

// A link has to say that its track had no help, so one that's cut short can't win a star.
pub data Link { track: Track, is_unaided: Bool }

pub fn Link.query(self) -> Text {
  claim url.find_param(result, "box") == @track.level.id
  claim url.find_param(result, "track") == spell(@track.pieces)
  claim (url.find_param(result, "unaided") == "1") == @is_unaided

  var params: List<Param> = [
    Param { name: "box", value: @track.level.id },
    Param { name: "track", value: spell(@track.pieces) },
  ]
  if @is_unaided { params.push(Param { name: "unaided", value: "1" }) }
  url.build_query(params)
}

// Whether a query is meant as a link, even if it can't be laid.
pub fn is_link(query: Str) -> Bool {
  url.find_param(query, "box") is not none or url.find_param(query, "track") is not none
}

pub fn read_link(query: Str) -> Link? {
  // It's the box that's named, and all of the track, or else nothing.
  claim if result is some(link) {
    url.find_param(query, "box") == link.track.level.id
      and url.find_param(query, "track") is some(letters)
      and parse(letters) == link.track.pieces
      and link.is_unaided == (url.find_param(query, "unaided") == "1")
  }

  box = try url.find_param(query, "box")
  level = try levels.all.first_where(it => it.id == box)
  pieces = try parse(try url.find_param(query, "track"))
  track = build(level, pieces) catch _ { return none }
  Link { track, is_unaided: url.find_param(query, "unaided") == "1" }
}

// Any track that can be on the table comes back from its link, in the same box.
pub proof fn links_read_back(link: Link) {
  require any level in levels.all { identical(level, link.track.level) }
  claim if link.query() returns query and read_link(query) returns found {
    found is some(again)
      and identical(again.track.level, link.track.level)
      and again.track.pieces == link.track.pieces
      and again.is_unaided == link.is_unaided
  }

  letters_read_back(link.track.pieces)
}
