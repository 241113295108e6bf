// A desk is marked by a letter and a point by a number, which follow their order in the layout.
import ../../share/layout { DeskDetails, PointDetails }

const letters = "ABCDEFGHIJKLMNOPQRSTUVWXYZ"

pub fn desk_letter(position: Int) -> Text { Text(letters[position..position + 1]) }

pub fn desk_place(desk: DeskDetails) -> Text { "{desk.row.label}, {desk.bearing.zero_pad(3)}°" }

pub fn point_place(point: PointDetails) -> Text {
  "{point.bearing.zero_pad(3)}°, {point.distance.with_commas()} m"
}

pub view DeskMarker(position: Int) {
  <span class="marker desk" aria-hidden="true">{desk_letter(position)}</span>
}

pub view PointMarker(position: Int) {
  <span class="marker" aria-hidden="true">"{position + 1}"</span>
}

pub view DeskLabel(position: Int, desk: DeskDetails) {
  <span class="labeled">
    <DeskMarker position={position}/>
    <span><b>{desk.name}</b><small>{desk_place(desk)}</small></span>
  </span>
}

pub view PointLabel(position: Int, point: PointDetails) {
  <span class="labeled">
    <PointMarker position={position}/>
    <span><b>{point.name}</b><small>{point_place(point)}</small></span>
  </span>
}
