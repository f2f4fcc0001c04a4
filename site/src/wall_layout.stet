// Fitting tickets into one column of the waiting room's wall screen. Lengths are in ems of the
// list's type. The `pub` sizes are passed to waiting_room_screen.css, which draws by them.

pub const gap = 0.5
pub const ticket_type = 2.6

// These are in ems of a ticket's own type.
pub const line_height = 1.3
pub const padding_above = 0.1   // and below
pub const padding_beside = 0.3  // on each side
pub const least_width = 1.8
const digit_width = 0.72  // in the widest of the usual fonts

const ticket_height = ticket_type * (line_height + 2.0 * padding_above)

fn ticket_width(digits: Int) -> F64 {
  ticket_type * max(least_width, digit_width * F64(digits) + 2.0 * padding_beside)
}

// A column on a 16:9 screen, above the line that says how many more there are. The style sheet
// scales the list to the room that it really has, so these only choose the list's shape.
const column_width = 17.4
const column_height = 20.5

// The type is never smaller than it takes to fit thirty of the longest numbers.
const least_scale = 0.38

// The first `shown` tickets fit in this width and height.
pub data WallLayout { shown: Size, width: F64, height: F64 }

fn WallLayout.scale(self) -> F64 { min(column_width / @width, column_height / @height) }

pub fn WallLayout.new(tickets: [Int]) -> WallLayout {
  var layout = arranged(0, 1, 1), digits = 1
  for i, ticket in tickets {
    digits = max(digits, "{ticket}".size)
    next = largest_layout(i + 1, digits)
    if next.scale() < least_scale { break }
    layout = next
  }

  layout
}

fn largest_layout(count: Size, digits: Int) -> WallLayout {
  var best = arranged(count, digits, 1)
  for across in 2..=count {
    wider = arranged(count, digits, across)
    if wider.scale() > best.scale() { best = wider }
  }

  best
}

fn arranged(count: Size, digits: Int, across: Int) -> WallLayout {
  rows = max(1, Int(count).ceil_div(across))
  WallLayout {
    shown: count,
    width: F64(across) * (ticket_width(digits) + gap) - gap,
    height: F64(rows) * (ticket_height + gap) - gap,
  }
}

test "at least thirty tickets are shown, whatever their numbers" (
  first: u16,
  count: u8,
  power: u8,
) {
  tickets =
    List.filled_by(count, i => min(9_999_999, (1 + Int(first) + i) * Int(10).pow(power % 7)))
  expect min(30, tickets.size) <= WallLayout(tickets).shown <= tickets.size
}
