// The lettering around the stage: errand lists, title cards, a timeline and the closest calls.
import markup
import /src/near_miss { NearMiss }
import /src/report
import /src/scene { Cue, Neighbor, Role }
import /src/show { Show }
import ./ink { Lettering, cream, faded, gold, green }
import ./reel { Reel }

// Each of these is drawn from the top left corner of the place that it's given.
pub const title_card_height = 84
pub const timeline_height = 36

const errand_row_height = 30
const cue_row_height = 19
const call_row_height = 48
const calls_listed = 6

pub fn errand_list_height(show: Show, role: Role) -> Int {
  errands = show.scene.neighbor(role).errands
  errand_row_height * (errands.size + 2)
    + cue_row_height * errands.count(errand => errand.cue is not none)
}

// A cue as it's written in the scene.
fn wording(cue: Cue, other: Neighbor) -> Text {
  quoted = "\"{other.errands[cue.named].what}\""
  match cue.timing {
    :after(none) => "after {quoted}"
    :after(some(limit)) => "after {quoted} within {limit}"
    :during => "during {quoted}"
  }
}

// The errands are checked off as they're finished.
pub fn errand_list(show: Show, reel: Reel, role: Role, width: Int) -> Html {
  neighbor = show.scene.neighbor(role)
  color = ink.tint(role)
  var parts: List<Html> = [
    ink.write(neighbor.name, 0, 22, Lettering { size: 26, max_width: width, color }),
    "<path d='M0 31h{width}' stroke='{color}' opacity='.5'/>",
  ]

  var y = errand_row_height - 2
  for index, errand in neighbor.errands {
    y += errand_row_height
    last_tick = show.part(role).errand_starts[index] + errand.ticks - 1
    check: Html = "<path d='M3 {y - 8}l5 6l10 -15' fill='none' stroke='{color}' stroke-width='3.5' stroke-linecap='round'/>"
    parts.push("<rect y='{y - 14}' width='15' height='15' rx='2' fill='none' stroke='{faded}'/>")
    parts.push(reel.shown(last_tick, show.ticks(), check))
    parts.push(ink.write(errand.what, 26, y, Lettering { size: 18, max_width: width - 50 }))
    parts.push(ink.write("{show.scene.plan.mark_on(errand.square)}", width, y, Lettering {
      size: 16,
      max_width: 20,
      color: faded,
      anchor: :end,
    }))

    if errand.cue is some(cue) {
      y += cue_row_height
      words = wording(cue, show.scene.neighbor(role.other()))
      parts.push(ink.write(words, 26, y, Lettering {
        size: 14,
        max_width: width - 50,
        color: green,
      }))
    }
  }

  Html.join(parts)
}

// A title card, which stays up from its tick until the next card's.
data Card { tick: Int, headline: Text, detail: Text }

fn cards_for(show: Show, misses: [NearMiss]) -> List<Card> {
  (first, second) = (show.scene.first.name, show.scene.second.name)
  var cards: List<Card> = [
    Card {
      tick: 0,
      headline: "{first} and {second} have errands to run.",
      detail: "Neither has any idea that the other is about.",
    },
  ]

  for index, miss in misses {
    cards.push(Card {
      tick: miss.tick,
      headline: report.headline(show, miss),
      detail: report.what_if(show, miss),
    })

    next_tick = misses.get(index + 1)?.tick else show.ticks()
    if next_tick - miss.tick > 2 * near_miss.spacing {
      cards.push(Card {
        tick: miss.tick + near_miss.spacing,
        headline: "Meanwhile…",
        detail: "Still neither suspects a thing.",
      })
    }
  }

  cards
}

fn lettered(headline: Str, detail: Str, width: Int) -> Html {
  style = Lettering { size: 27, max_width: width - 60, anchor: :middle }
  """
    <g font-style='italic'>{ink.write(headline, width / 2, 39, style)}</g>
    {ink.write(detail, width / 2, 65, Lettering { ..style, size: 17, color: faded })}
    """
}

pub fn title_cards(show: Show, reel: Reel, width: Int) -> Html {
  cards = cards_for(show, reel.close_calls())
  shown = List.filled_by(cards.size, index => {
    card = cards[index]
    end = cards.get(index + 1)?.tick else show.ticks()
    reel.shown(card.tick, end, lettered(card.headline, card.detail, width))
  })

  ending = if show.scene.meeting is none {
    lettered("The End", "And they never knew.", width)
  } else {
    lettered("\"Why, there you are! I haven't seen you all day.\"", "The End", width)
  }

  // A cue's card and the last card cover whichever one is up.
  backing: Html = "<rect x='6' y='6' width='{width - 12}' height='{title_card_height - 12}' rx='6' fill='#15100c' stroke='{gold}' stroke-width='.7'/>"
  on_cues = reel.freezes.filter_map(freeze => {
    :cue(moment) = freeze.highlight else return none
    card = lettered("Right on cue.", report.cue_sentence(show, moment), width)
    reel.shown_during([freeze.span], "{backing}{card}")
  })

  """
    <rect width='{width}' height='{title_card_height}' rx='10' fill='#15100c' stroke='{gold}' stroke-width='2'/>
    {backing}{shown}{on_cues}{reel.shown_at_close("{backing}{ending}")}
    """
}

// Each near miss is a numbered dot, and a marker runs along with the film. Each cue is a diamond on
// a stalk, which is tall enough to show above a dot.
pub fn timeline(show: Show, reel: Reel, width: Int) -> Html {
  stops = List.filled_by(show.ticks(), tick => (tick * width / max(show.ticks() - 1, 1), 12))
  var parts: List<Html> = ["<path d='M0 12h{width}' stroke='{faded}' stroke-width='2'/>"]
  for freeze in reel.freezes {
    :cue(moment) = freeze.highlight else continue
    parts.push("<path d='M{stops[moment.tick].0} -10l6 6l-5 5v15h-2v-15l-5 -5z' fill='{green}'/>")
  }

  for rank, miss in reverse near_miss.closest_first(reel.close_calls()) {
    x = stops[miss.tick].0
    parts.push(
      if rank < calls_listed {
        badge(rank, x, 12)
      } else {
        "<circle cx='{x}' cy='12' r='4' fill='{gold}'/>"
      }
    )
  }

  parts.push(reel.moving(stops, "<path d='M0 11l6 10h-12z' fill='{cream}'/>"))
  Html.join(parts)
}

fn badge(rank: Int, x: Int, y: Int) -> Html {
  number = ink.write("{rank + 1}", x, y + 5, Lettering {
    size: 15,
    max_width: 20,
    color: ink.black,
    anchor: :middle,
  })

  "<circle cx='{x}' cy='{y}' r='11' fill='{gold}'/>{number}"
}

pub fn call_list_height(misses: [NearMiss]) -> Int {
  34 + call_row_height * min(misses.size, calls_listed).ceil_div(2)
}

// The closest few, in two columns.
pub fn call_list(show: Show, misses: [NearMiss], width: Int) -> Html {
  heading = if misses.is_empty() {
    "They never came close"
  } else if misses.size <= calls_listed {
    "The closest calls"
  } else {
    "The closest {calls_listed} of {misses.size} close calls"
  }

  var parts: List<Html> = [
    ink.write(heading, 0, 20, Lettering { size: 21, max_width: width, color: gold }),
  ]
  style = Lettering { size: 17, max_width: width / 2 - 44 }
  for rank, miss in near_miss.closest_first(misses).first_items(calls_listed) {
    (x, y) = (rank % 2 * width / 2, 50 + rank / 2 * call_row_height)
    parts.push(badge(rank, x + 11, y + 2))
    parts.push(ink.write("Tick {miss.tick}. {report.headline(show, miss)}", x + 32, y, style))
    parts.push(ink.write(report.what_if(show, miss), x + 32, y + 19, Lettering {
      ..style,
      size: 14,
      color: faded,
    }))
  }

  Html.join(parts)
}
