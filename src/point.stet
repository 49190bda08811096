import ./whole { Whole }

pub data Point { x: Whole, y: Whole }

pub Point is Shown {
  fn text(self) -> Text { "{@x},{@y}" }
}

pub Point is FromText {
  misfit = "must be two whole numbers, as in 30,-40"

  fn read(text: Str) -> Point? {
    (x, y) = text.cut(',')
    Point { x: try Whole.read(x), y: try Whole.read(try y) }
  }
}

pub fn Point.new(x: Int, y: Int) -> Point { Point { x: Whole(x), y: Whole(y) } }
