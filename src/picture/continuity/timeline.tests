// Checks the marks on the timeline against the marker that runs along it.
import /src/printout { Printout }
import ../ink
import ../viewer { Shape }
import ./geometry { rounded }
import ./screen { Screen, only }

const badge_radius = 11.0

pub fn marker(screen: Screen) -> Shape { only(screen.filled("path", ink.cream)) }

// The marker is under a listed call's number on that call's tick.
pub fn expect_badge(screen: Screen, words: Printout, tick: Int) {
  marker = marker(screen).placement
  badges = screen.filled("text", ink.black).filter(shape => {
    anchor = screen.middle_of(shape)
    rounded(anchor.x - marker.x) == 0 and (anchor.y - marker.y).abs() < badge_radius
  })

  rank = words.calls.first_items(6).find_where(call => call.tick == tick)
  expect badges.map(badge => badge.text).join(" ") == (rank.map(index => "{index + 1}") else "")
}

// Each cue has a mark, which the marker is under on the cue's tick. No badge covers its top.
pub fn expect_cue_marks(screen: Screen, words: Printout, tick: Int) {
  marker = marker(screen).placement
  tops = screen.filled("path", ink.green).map(mark => {
    [x, y, ..] = viewer.numbers_in(mark.path) else panic("a mark begins at its top")
    mark.placement.moved(x, y)
  })

  expect tops.size == words.cues.size
  expect tops.all(top => badge_radius < marker.y - top.y < 2.5 * badge_radius)
  expect tops.count(top => rounded(top.x - marker.x) == 0)
    == words.cues.count(cue => cue.tick == tick)
}
