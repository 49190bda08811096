// Words the reasons that a question has no answer.
import ./allocation { WrongSize }
import ./catalog { Catalog }
import ./point { Point }
import ./whole { Whole }

pub data Refusal { message: Text }

pub fn Refusal.no_such_position(catalog: Catalog, position: Whole) -> Refusal {
  Refusal { message: "there's no position {position}: they start at 1, and {size_phrase(catalog)}" }
}

pub fn Refusal.no_such_point(catalog: Catalog, point: Point) -> Refusal {
  regions = match catalog.choice {
    :whole_file => "any region"
    :one(at) => "region '{catalog.names[at]}'"
    :several(_) => "any of the chosen regions"
  }

  Refusal { message: "{point} isn't a grid point that's assigned to {regions}" }
}

pub fn Refusal.too_few_points(catalog: Catalog, size: Whole, available: Whole) -> Refusal {
  has_skips = available.is_below(catalog.numbering.total)
  left = if has_skips { ", and the skip list leaves {available}" } else { "" }
  Refusal { message: "can't draw {size} without repeats: {size_phrase(catalog)}{left}" }
}

pub fn Refusal.cant_share_out(size: Whole, wrong: WrongSize) -> Refusal {
  Refusal {
    message: match wrong {
      :too_small(least) => "can't share out only {size}: the starting shares add up to {least}"
      :too_large(most) => "can't share out {size}: the available points add up to {most}"
    },
  }
}

fn size_phrase(catalog: Catalog) -> Text {
  total = catalog.numbering.total
  points = if total == Whole(1) { "{total} point" } else { "{total} points" }
  match catalog.choice {
    :whole_file => "the file has {points}"
    :one(at) => "region '{catalog.names[at]}' has {points}"
    :several(_) => "the chosen regions have {points}"
  }
}
