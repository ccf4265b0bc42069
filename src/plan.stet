// The floor plan: a grid of tiles, some of which are marked with a letter or a digit.

// x counts columns to the east and y counts rows to the south, both from 0.
pub data Square { x: Int, y: Int }

pub fn Square.moved(self, dx: Int, dy: Int) -> Square { Square { x: @x + dx, y: @y + dy } }

// The number of steps between two squares if nothing is in the way.
pub fn Square.steps_to(self, other: Square) -> Int { (other.x - @x).abs() + (other.y - @y).abs() }

// The four squares that are one step away.
pub fn Square.around(self) -> [Square; 4] {
  [@moved(0, -1), @moved(1, 0), @moved(0, 1), @moved(-1, 0)]
}

// The column and the row as a person counts them, from 1.
pub fn Square.label(self) -> Text { "{@x + 1},{@y + 1}" }

pub table Tile | is_walkable: Bool {
  floor        | true
  door         | true
  wall         | false
  pillar       | false
  outside      | false
}

pub type Plan {
  pub readonly width: Size,
  pub readonly height: Size,
  pub readonly marks: Map<Char, Square>,
  tiles: List<Tile>,
}
  claim @tiles.size == @height * @width

// `row` counts from 0.
pub data PlanError { row: Int, message: Text }

fn tile_of(symbol: Char) -> Tile? {
  match symbol {
    '#' => :wall
    '+' => :door
    'o' => :pillar
    ' ' => :outside
    '.' | 'a'..='z' | 'A'..='Z' | '0'..='9' => :floor
    else => none
  }
}

// What README.md says that a row has in column `x`.
spec fn drawn(row: Str, x: Int) -> Tile {
  match row.char_list().get(x) else ' ' {
    '#' => :wall
    '+' => :door
    'o' => :pillar
    ' ' => :outside
    else => :floor
  }
}

spec fn is_marked(rows: [Str], square: Square, mark: Char) -> Bool {
  rows.get(square.y) is some(row) and row.char_list().get(square.x) == mark
}

// Rows may differ in length. Whatever lies past the end of one is outside the building.
pub fn Plan.parse(rows: [Str]) -> Plan {
  claim if succeeds { result.height == rows.size }
  claim if succeeds {
    every y in 0..rows.size {
      every x: Int { result.tile(Square { x, y }) == drawn(rows[y], x) }
    }
  }

  claim if succeeds {
    every mark, square in result.marks { is_marked(rows, square, mark) }
  }

  width = rows.map(row => row.size).max() else 0
  var tiles = List<Tile>(), marks = Map<Char, Square>()
  for y, row in rows {
    invariant tiles.size == y * width
    invariant every j in 0..y {
      every i in 0..width { tiles.get(j * width + i) == drawn(rows[j], i) }
    }

    spec above = tiles
    for x, symbol in row.char_list() {
      invariant tiles.size == above.size + x and above.is_prefix_of(tiles)
      invariant every i in 0..x { tiles[above.size + i] == drawn(row, i) }

      tile = tile_of(symbol) else {
        message = "'{symbol}' can't be in a plan. Use # . + o, or a letter or digit for a place"
        fail PlanError { row: y, message }
      }

      if tile == :floor and symbol != '.' {
        if marks.has(symbol) {
          fail PlanError { row: y, message: "{symbol} marks two squares" }
        }

        marks[symbol] = Square { x, y }
      }

      tiles.push(tile)
    }

    tiles.grow_to((y + 1) * width, :outside)
  }

  Plan { width, height: rows.size, marks, tiles }
}

pub fn Plan.area(self) -> Size { @tiles.size }

// Numbers the plan's squares from 0 up to its area, for lists that have an item for each.
pub fn Plan.index(self, square: Square) -> Int { square.y * @width + square.x }

// Every square, in the order of their indexes.
pub fn Plan.squares(self) -> List<Square> {
  List.filled_by(@area(), index => Square { x: index % @width, y: index / @width })
}

pub fn Plan.tile(self, square: Square) -> Tile {
  claim if square.y < 0 or square.y >= @height { result == :outside }

  if 0 <= square.x < @width and 0 <= square.y < @height { @tiles[@index(square)] } else { :outside }
}

// The letter or digit of a place.
pub fn Plan.mark_on(self, place: Square) -> Char {
  for mark, square in @marks {
    if square == place { return mark }
  }

  panic("a place has a mark")
}

// The same plan, with whatever stands on `square` taken away.
pub fn Plan.with_floor(self, square: Square) -> Plan {
  require 0 <= square.x < @width and 0 <= square.y < @height
  claim every other: Square {
    result.tile(other) == if other == square { :floor } else { @tile(other) }
  }

  var redrawn = copy self
  redrawn.tiles[@index(square)] = :floor
  redrawn
}

pub spec fn Plan.has_distance(self, distances: [Int?], square: Square) -> Bool {
  0 <= square.x < @width
    and 0 <= square.y < @height
    and distances.get(square.y * @width + square.x) is some(some(_))
}

// Each floor or door beside `square` has a distance.
spec fn Plan.has_spread(self, distances: [Int?], square: Square) -> Bool {
  every next: Square {
    if (next.x - square.x).abs() + (next.y - square.y).abs() == 1
        and @tile(next) is :floor | :door {
      @has_distance(distances, next)
    }
  }
}

// No step leads out of the squares that have a distance.
pub spec fn Plan.is_closed(self, distances: [Int?]) -> Bool {
  every square: Square {
    if @has_distance(distances, square) { @has_spread(distances, square) }
  }
}

spec fn is_queued(queue: [(Square, Int)], square: Square) -> Bool {
  any item in queue { item.0 == square }
}

// The length of the shortest walk to `goal` from each square, by index, or none if there's no way.
pub fn Plan.distances_to(self, goal: Square) -> List<Int?> {
  claim if @tile(goal) != :outside { @has_distance(result, goal) and @is_closed(result) }

  var distances: List<Int?> = List.filled(@area(), none)
  var queue = Deque<(Square, Int)>()
  distances[@index(goal)] = 0
  queue.push_back((goal, 0))
  while queue.pop_front() is some((square, distance)) {
    invariant if @tile(goal) != :outside { @has_distance(distances, goal) }

    // A square that has a distance has passed it on, or is waiting to.
    invariant if @tile(goal) != :outside {
      every other: Square {
        if @has_distance(distances, other) {
          @has_spread(distances, other) or is_queued(queue.items(), other)
        }
      }
    }

    for side, next in square.around() {
      invariant every i in 0..side {
        if @tile(square.around()[i]).is_walkable { @has_distance(distances, square.around()[i]) }
      }

      invariant if @tile(goal) != :outside {
        every other: Square {
          if @has_distance(distances, other) and other != square {
            @has_spread(distances, other) or is_queued(queue.items(), other)
          }
        }
      }

      if @tile(next).is_walkable and distances[@index(next)] is none {
        spec before = distances
        distances[@index(next)] = distance + 1
        prove every other: Square {
          @has_distance(distances, other) == (other == next or @has_distance(before, other))
        }

        queue.push_back((next, distance + 1))
      }
    }
  }

  distances
}
