import /src/fidget
import /src/on_cue { OnCue }
import /src/stage { part_of, scene_of }
import ./typeface
import ./viewer { Film }

// Ada's labels, in a film with no freezes.
fn labels_in(show: Show) -> Text {
  reel = Reel.new(show.ticks())
  Labels.new(show, reel).drawing(reel, :first).text()
}

test "a shoelace gets one label for the whole wait, and an errand gets its own" {
  ada = part_of("0,0,east 0,0,east 0,0,east 1,0,east 1,0,east 1,0,east", [4])
  show = Show.new(scene_of(["AM#B"], ada: ["post at M for 2"]), ada, part_of("3,0,east ".repeat(6)))
  drawing = labels_in(show)
  expect [">Ada<", ">shoelace<", ">post<", "<text"].map(piece => drawing.count(piece))
    == [1, 1, 1, 3]
}

test "looks leave the labels just as they were" {
  ada = part_of("0,0,east ".repeat(11), [10])
  show = Show.new(scene_of(["A#B"], ada: ["bow at A for 1"]), ada, part_of("2,0,east ".repeat(11)))
  fidgety = fidget.with_looks(show)
  expect fidgety.first.looks.size == 2
  expect labels_in(fidgety) == labels_in(show)
}

// What the label of Ada, on 4,2, does in a freeze. It's above her, from 143 to 217.
fn dodges_with(bert: (Int, Int), ghost: (Int, Int)) -> List<Area?> {
  var rows = List.filled(5, ".........")
  rows[2] = "....A...."
  rows[bert.1] = "{rows[bert.1][..bert.0]}B{rows[bert.1][bert.0 + 1..]}"
  var scene = scene_of(rows.map(row => row[..]))
  scene.first.name = "Adaline"
  show = Show.new(scene, part_of("4,2,north"), part_of("{bert.0},{bert.1},south"))
  var labels = Labels.new(show, Reel.new(1))
  freeze = Freeze {
    highlight: :cue(OnCue { tick: 0, role: :first, errand: 0 }),
    span: Span { start: 0s, end: 1s },
  }

  figures = [(4, 2), bert, ghost].map(((x, y)) => area_of_figure(Square { x, y }))
  labels.make_way(show.scene.plan, freeze, figures)
  labels.by_role[0][0].dodges.map(dodge => dodge.bubble?.area)
}

test "a label stays put in a freeze if it can, or else slides, changes sides or steps out" {
  expect dodges_with(bert: (8, 4), ghost: (6, 1)) == []
  expect dodges_with(bert: (8, 4), ghost: (5, 1))
    == [Area { left: 121, top: 47, right: 195, bottom: 75 }]
  expect dodges_with(bert: (8, 4), ghost: (3, 1))
    == [Area { left: 165, top: 47, right: 239, bottom: 75 }]
  expect dodges_with(bert: (8, 4), ghost: (4, 1))
    == [Area { left: 143, top: 125, right: 217, bottom: 153 }]
  expect dodges_with(bert: (4, 3), ghost: (4, 1)) == [none]
}

fn expect_words_fit(words: Str) {
  caption = Caption { role: :first, square: Square { x: 0, y: 0 }, words }
  film = Film.parse("<g>{caption.bubble(Plan.parse(["A#B"]), is_above: true).drawing.xml()}</g>")
  [_, paper, text] = film.shapes_at(0.0) else panic("a label has a tail, a bubble and words")
  expect typeface.width_of(words, film.number(text, "font-size"), is_italic: false)
    <= film.number(paper, "width")
}

test "an errand in capitals stays in its label" {
  expect_words_fit("WASH MR. WOMBWELL'S WOOLLEN WARM MUFFLER")
}

test "any run of one character stays in its label, among narrow ones or alone" {
  letter = Char(u8(each(33..127)))
  expect_words_fit("{letter}{each("", "r")}".repeat(each(1, 3, 10, 34, 80)))
}
