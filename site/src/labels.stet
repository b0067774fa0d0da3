// Which of a chart's numbers there's room to print.
import ./methane { Percent }

pub data Area { left: F64, right: F64, top: F64, bottom: F64 }

// A point's number. `area` is what that would cover, and `dot` is the middle of the point.
pub data Label { index: Size, level: Percent, area: Area, dot: Area, is_wanted: Bool }

fn Area.is_clear_of(self, other: Area) -> Bool {
  @right <= other.left or other.right <= @left or @bottom <= other.top or other.bottom <= @top
}

fn Label.has_room(self, printed: [Label], all: [Label]) -> Bool {
  printed.all(other => @area.is_clear_of(other.area))
    and all.all(other => @area.is_clear_of(other.dot))
}

// This isn't `has`, since a float may not equal itself.
spec fn Label.is_among(self, labels: [Label]) -> Bool {
  any other in labels { identical(other, self) }
}

// The highest is always printed. The others take what room is left, from the highest down.
pub fn to_print(all: [Label]) -> List<Label> {
  claim every label in result { label.is_among(all) }
  claim every label in all {
    any top in result { top.level >= label.level }
  }

  claim every j in 0..result.size {
    every i in 0..j { result[i].area.is_clear_of(result[j].area) }
  }

  // Printing just the highest would satisfy those.
  claim every label in all {
    not label.is_wanted or label.is_among(result) or not label.has_room(result, all)
  }

  var printed = List<Label>()
  for label in all.sorted_by(it => -it.level.units) {
    if printed.is_empty() or (label.is_wanted and label.has_room(printed, all)) {
      printed.push(label)
    }
  }

  printed
}
