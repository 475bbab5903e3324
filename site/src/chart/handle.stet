// The selected train has two handles at each siding. Pulling them apart makes it wait there.
import ../rules/line { Mile, stretch_count }
import ../rules/pencil { Grip }
import ../rules/train { Train }

// A handle stands out from this minute and milepost, to the left if `facing` is -1.
pub data Handle { grip: Grip, minute: Int, mile: Mile, facing: F64 }

// Its triangle and the unseen pad round it are measured outward from there.
pub const base = 9.0
pub const tip = 20.0
pub const half_base = 7.0
pub const pad_width = 28.0
pub const pad_height = 30.0

pub fn all_on(train: Train) -> List<Handle> {
  var handles = List<Handle>()
  for leg in 1..stretch_count {
    mile = train.start_of(leg)
    handles.push(Handle { grip: :arrival(leg), minute: train.reaches(mile), mile, facing: -1.0 })
    handles.push(Handle { grip: :departure(leg), minute: train.leaves(mile), mile, facing: 1.0 })
  }

  handles
}
