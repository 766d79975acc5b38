// All that the viewer can do to the world, and when each thing is allowed. To add one, give it a
// case here, a place in the table, and an arm in stage.stet. It needs no check of its own.
import extra/gestures { Motion }
import ./gpu_status { GpuStatus }
import ./rules/calendar { Day }
import ./rules/carvings { Carving }
import ./timeline { Pace }

// A tap is in the window's pixels. `drop_pebble` and `plant_tree` choose their own place.
pub type Action =
  | tap(x: F64, y: F64)
  | call_rain
  | plant_tree
  | drop_pebble
  | move_camera(Motion)
  | toggle_following
  | set_pace(Pace)
  | wait_for(Carving)
  | go_to(day: Day, carving: Carving?)
  | return_to_present
  | keep_well
  | find_another_well

pub fn Action.is_allowed(self, status: GpuStatus) -> Bool {
  match status {
    :ready => true
    :searching => not needs_picture(self)
    :missing => false
  }
}

// An action needs the picture if it's aimed at it, or adds to the well's history for good.
table needs_picture(action: Action) -> Bool {
  :tap(_, _) or :call_rain or :plant_tree                            => true
  :drop_pebble or :move_camera(_) or :toggle_following               => false
  :set_pace(_) or :wait_for(_) or :go_to(_, _) or :return_to_present => false
  :keep_well or :find_another_well                                   => false
}
