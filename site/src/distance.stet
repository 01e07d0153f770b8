// How far a point is from a ledge's top, and the proof that the formula finds that. Sizes are in
// millimeters.
import ./hand { ledge_reach }
import ./span { max_width }

// The top starts on the rock that can bear a ledge, and the point is within reach of that rock.
const most_across = 2 * span.half_width + ledge_reach
const most_down = span.bottom - span.top + ledge_reach

pub type Offset = Int where -most_across <= it <= most_across
pub type Extent = Int where -max_width <= it <= max_width

// The point is at (x, y), and the top runs from (0, 0) to (width, descent).
pub data Figure { x: Offset, y: Offset, width: Extent, descent: Extent }
  where width > 0 and -most_down <= y <= most_down

// The square of the distance to the nearest point of the top, rounded up.
pub fn Figure.distance_squared(self) -> Int {
  claim never panics
  claim every squared: Int { @is_within(squared) == (result <= squared) }

  (along, aside) = (@x * @width + @y * @descent, @y * @width - @x * @descent)
  length_squared = @width * @width + @descent * @descent
  (past_x, past_y) = (@x - @width, @y - @descent)
  nearest = if along <= 0 {
    @x * @x + @y * @y
  } else if along >= length_squared {
    past_x * past_x + past_y * past_y
  } else {
    (aside * aside).ceil_div(length_squared)
  }

  spec exact = square(aside) + square(along.clamp(0, length_squared) - along)
  proof at_the_ends(@x, @y, @width, @descent)
  prove (nearest - 1) * length_squared < exact <= nearest * length_squared
  prove every squared: Int { @is_within(squared) == (nearest <= squared) } by {
    nearest_mark(self, squared)
  }

  nearest
}

// Distance as the claims have it: some mark along the top is this near the point. The marks are
// evenly spaced from end to end, and so fine that the nearest point of the top is always at one.
pub spec fn Figure.is_within(self, squared: Int) -> Bool {
  opaque
  marks = square(@width) + square(@descent)
  any mark in 0..=marks {
    to_mark(@x, @y, @width, @descent, mark) <= squared * marks * marks
  }
}

// The square of the distance to a mark, with all lengths multiplied by `marks` to keep them whole.
spec fn to_mark(x: Int, y: Int, width: Int, descent: Int, mark: Int) -> Int {
  marks = square(width) + square(descent)
  square(width * mark - x * marks) + square(descent * mark - y * marks)
}

pub spec fn square(n: Int) -> Int { n * n }

// The nearest mark is the one that's nearest to the foot of the perpendicular.
proof fn nearest_mark(figure: Figure, squared: Int) {
  spec (x, y, width, descent) = (figure.x, figure.y, figure.width, figure.descent)
  spec (along, aside) = (x * width + y * descent, y * width - x * descent)
  spec marks = square(width) + square(descent)
  spec nearest = along.clamp(0, marks)
  claim figure.is_within(squared) == (square(aside) + square(nearest - along) <= squared * marks)

  prove every mark in 0..=marks {
    (to_mark(x, y, width, descent, mark) <= squared * marks * marks)
      == (square(aside) + square(mark - along) <= squared * marks)
  } by {
    pythagoras(x, y, width, descent, mark)
  }

  prove every mark in 0..=marks { square(nearest - along) <= square(mark - along) } by {
    squares_grow(nearest - along, mark - along)
  }
}

proof fn pythagoras(x: Int, y: Int, width: Int, descent: Int, mark: Int) {
  spec (along, aside) = (x * width + y * descent, y * width - x * descent)
  claim to_mark(x, y, width, descent, mark)
    == (square(aside) + square(mark - along)) * (square(width) + square(descent))
}

proof fn at_the_ends(x: Int, y: Int, width: Int, descent: Int) {
  spec (along, aside) = (x * width + y * descent, y * width - x * descent)
  spec marks = square(width) + square(descent)
  claim square(aside) + square(along) == (square(x) + square(y)) * marks
  claim square(aside) + square(marks - along) == (square(x - width) + square(y - descent)) * marks
}

proof fn squares_grow(a: Int, b: Int) {
  require a.abs() <= b.abs()
  claim square(a) <= square(b)
}
