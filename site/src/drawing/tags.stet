// Finds clear paper for each note's tag, near the ink that it's about.
import ../rules/ink { Bounds, Point, Stroke, mm, paper_height, paper_width }

pub const tag_height = 440

const cell = 2 * mm
const columns = paper_width / cell + 1
const rows = paper_height / cell + 1

// How much further from its ink a tag would go to avoid covering a cell.
const ink_cost = 700
const tag_cost = 8000

// What it costs to cover each cell of the paper.
pub type Room { costs: List<Int> }

pub fn Room.new(strokes: [Stroke]) -> Room {
  var costs = List.filled(columns * rows, 0)
  for stroke in strokes {
    for point in stroke.points { costs[point.y / cell * columns + point.x / cell] = ink_cost }
  }

  Room { costs }
}

pub fn Room.place(edit self, width: Int, near: Point) -> Bounds {
  var best = tag_at(near.x, near.y, width)
  var least = @cost_of(best, near)
  for y in 0..=paper_height by cell {
    for x in 0..=paper_width by 2 * cell {
      tag = tag_at(x, y, width)
      if distance(tag, near) < least and @cost_of(tag, near) < least {
        (best, least) = (tag, @cost_of(tag, near))
      }
    }
  }

  for position in cells_under(best) { @costs[position] = tag_cost }
  best
}

fn tag_at(middle_x: Int, middle_y: Int, width: Int) -> Bounds {
  left = (middle_x - width / 2).clamp(mm, paper_width - mm - width)
  top = (middle_y - tag_height / 2).clamp(mm, paper_height - mm - tag_height)
  Bounds { left, top, right: left + width, bottom: top + tag_height }
}

fn Room.cost_of(self, tag: Bounds, near: Point) -> Int {
  distance(tag, near) + cells_under(tag).sum(position => @costs[position])
}

// A tag is wide, so being off to one side matters less.
fn distance(tag: Bounds, near: Point) -> Int {
  (tag.middle_x() - near.x).abs() / 2 + (tag.middle_y() - near.y).abs()
}

fn cells_under(tag: Bounds) -> List<Int> {
  var positions = List<Int>()
  for row in tag.top / cell..=tag.bottom / cell {
    for column in tag.left / cell..=tag.right / cell { positions.push(row * columns + column) }
  }

  positions
}

test "tags about one place stay on the paper, and off each other" (near: Point) {
  var room = Room([])
  tags = List.filled_by(4, _ => room.place(2600, near))
  for i, tag in tags {
    expect 0 <= tag.left
      and tag.right <= paper_width
      and 0 <= tag.top
      and tag.bottom <= paper_height
    expect tags[..i].all(other => not other.overlaps(tag))
  }
}
