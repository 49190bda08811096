// Why points and positions pair off.
part of numbering

proof fn some_stage_has_it(numbering: Numbering, x: Int, y: Int) {
  claim (numbering.times(:whole_file, x, y) > 0)
    == any stage in numbering.stages { stage.section.holds(x, y) }
  claim every choice: Choice {
    every stage in numbering.stages {
      stage.section.times(choice, x, y) <= numbering.times(choice, x, y)
    }
  }

  prove every stage in numbering.stages {
    stage.section.holds(x, y) == (stage.section.times(:whole_file, x, y) > 0)
  } by {
    holds_what_it_counts(stage.section, x, y)
  }
}

pub proof fn has_one_position(numbering: Numbering, point: Point, position: Whole) {
  require numbering.numbers(point, position.value())
  claim every same: Point, other: Whole {
    if same.value() == point.value() and numbering.numbers(same, other.value()) {
      other == position
    }
  } by {
    equal_by_value(other, position)
  }
}

pub proof fn has_one_point(numbering: Numbering, point: Point, position: Int) {
  require numbering.numbers(point, position)
  claim every other: Point {
    if numbering.numbers(other, position) { other.value() == point.value() }
  } by {
    positions_follow_the_order(numbering, point, other, position, position)
    positions_follow_the_order(numbering, other, point, position, position)
  }
}

pub proof fn has_room(numbering: Numbering, points: Set<Point>) {
  require every point in points { numbering.has(point) }
  claim points.size <= numbering.total.value()

  prove every point in points { numbering.numbers(point, numbering.position(point)) } by {
    has_a_position(numbering, point)
  }

  prove every a in points {
    every b in points {
      1 <= numbering.position(a) <= numbering.total.value()
        and (a == b or numbering.position(a) != numbering.position(b))
    }
  } by {
    positions_follow_the_order(numbering, a, b, numbering.position(a), numbering.position(b))
    has_one_point(numbering, a, numbering.position(a))
    same_spot(a, b)
  }

  pigeonhole_in_range(
    points.keys(),
    point => numbering.position(point),
    1,
    numbering.total.value() + 1,
  )
}

spec fn Numbering.position(self, point: Point) -> Int {
  opaque

  (x, y) = (@grid.column(point), @grid.row(point))
  stage = @stages.first_where(stage => stage.section.holds(x, y)) else return 0
  stage.before.value() + stage.section.rank(x, y) + 1
}

proof fn has_a_position(numbering: Numbering, point: Point) {
  require numbering.has(point)
  claim numbering.numbers(point, numbering.position(point))

  some_stage_has_it(numbering, numbering.grid.column(point), numbering.grid.row(point))
}

pub proof fn has_enough_points(numbering: Numbering, points: Set<Point>, positions: Set<Whole>) {
  require numbering.numbers_only(points, positions)
  claim positions.size <= points.size

  spec listed = points.keys()
  prove every a in positions {
    every b in positions {
      at = place_among(numbering, listed, a)
      0 <= at < listed.size and (a == b or at != place_among(numbering, listed, b))
    }
  } by {
    has_one_position(numbering, listed[place_among(numbering, listed, a)], a)
  }

  pigeonhole_in_range(
    positions.keys(),
    position => place_among(numbering, listed, position),
    0,
    listed.size,
  )
}

spec fn place_among(numbering: Numbering, points: [Point], position: Whole) -> Int {
  points.find_where(point => numbering.numbers(point, position.value())) else -1
}
