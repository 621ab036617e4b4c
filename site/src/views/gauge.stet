import ../rules/bank { gauge_top }
import ./scale { height_y, margin }

// Level lines every 10 cm, with a number at every other one.
pub view Gauge(width: F64) {
  for cm in 0..=gauge_top by 10 {
    y = height_y(cm)
    <line class.numbered={cm % 20 == 0} x1={margin - 4.0} x2={width} y1={y} y2={y}/>
    if cm % 20 == 0 { <text x={margin - 7.0} y={y}>"{cm}"</text> }
  }
  <text class="unit" x={margin - 7.0} y={height_y(gauge_top + 13)}>"cm"</text>
}
