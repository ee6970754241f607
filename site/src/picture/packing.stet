// Packs boxes into columns. It knows nothing about fish.

pub data Point { x: F64, y: F64 }
pub data Extent { width: F64, height: F64 }

// `tops` has the middle of each box's top edge, measured from the middle of the whole's top edge.
pub data Packing { extent: Extent, tops: List<Point> }

type Column { boxes: List<Size> = [], width: F64 = 0.0, height: F64 = 0.0 }

// Aims for a whole that's `aspect` times as wide as it's high. No two boxes overlap.
pub fn pack(boxes: [Extent], aspect: F64) -> Packing {
  columns = even_columns(boxes, aspect)
  width = columns.sum(column => column.width)
  height = columns.map(column => column.height).max() else 0.0

  var tops = List.filled(boxes.size, Point { x: 0.0, y: 0.0 }), left = -width / 2.0
  for column in columns {
    var y = (height - column.height) / 2.0
    for index in column.boxes {
      tops[index] = Point { x: left + column.width / 2.0, y }
      y += boxes[index].height
    }

    left += column.width
  }

  Packing { extent: Extent { width, height }, tops }
}

// The aspect decides how many columns there are, and the boxes are then shared evenly if they fit.
fn even_columns(boxes: [Extent], aspect: F64) -> List<Column> {
  filled = into_columns(boxes, (boxes.sum(box => box.width * box.height) / aspect).sqrt())
  shared = into_columns(boxes, boxes.sum(box => box.height) / F64(max(filled.size, 1)) + 1.0)
  if shared.size == filled.size { shared } else { filled }
}

// Takes the boxes from the tallest down, and puts each in the first column that has room.
fn into_columns(boxes: [Extent], height: F64) -> List<Column> {
  limit = max(height, boxes.map(box => box.height).max() else 0.0)
  var columns = List<Column>()
  for index in List.filled_by(boxes.size, it => it).sorted_by(it => -boxes[it].height) {
    box = boxes[index]
    at = columns.find_where(column => column.height + box.height <= limit) else columns.size
    if at == columns.size { columns.push(Column {}) }
    columns[at].boxes.push(index)
    columns[at].width = max(columns[at].width, box.width)
    columns[at].height += box.height
  }

  columns
}

test "six equal boxes in two columns go three and three" {
  boxes = List.filled(6, Extent { width: 10.0, height: 10.0 })
  expect pack(boxes, 0.2).extent == Extent { width: 20.0, height: 30.0 }
}
