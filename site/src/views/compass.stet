// The ring that goes round both the top view and the wind rose.
import ./overhead { polar, ring, top_middle }

pub view Compass() {
  <circle class="ring" cx={top_middle} cy={top_middle} r={ring}/>
  for bearing in 0..360 by 15 {
    (x1, y1) = polar(F64(bearing), ring)
    (x2, y2) = polar(F64(bearing), ring - if bearing % 45 == 0 { 8.0 } else { 4.0 })
    <line class="ring" x1={x1} y1={y1} x2={x2} y2={y2}/>
  }
  for quarter, letter in ["N", "E", "S", "W"] key quarter {
    (x, y) = polar(F64(quarter * 90), ring + 12.0)
    <text x={x} y={y}>{letter}</text>
  }
}
