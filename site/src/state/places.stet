// Where the lanes are in the window, and which pen and time a pointer is at.
import page { Rect }
import ../rules/day { minutes_in_day }
import ./desk

// A pen's position and a minute. Either may be out of range, if the pointer is outside the lanes.
pub data Place { lane: Int, minute: Int }

pub fn lanes_box() -> Rect { page.rect("#lanes") else panic("the lanes are drawn") }

pub fn in_box(box: Rect, x: F64, y: F64) -> Place {
  lane = ((y - box.y) / box.height * F64(desk.farm.pens.size)).floor()
  minute = ((x - box.x) / box.width * F64(minutes_in_day)).round()
  Place {
    lane: lane.to_int() else panic("the lanes have a height"),
    minute: minute.to_int() else panic("the lanes have a width"),
  }
}

pub fn of_pointer(event: PointerEvent) -> Place {
  in_box(lanes_box(), event.client_x, event.client_y)
}
