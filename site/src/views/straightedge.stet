// Carries the chosen band's ground level across the record, as a ruler laid on the sheet would.
import ../rules/bank { Band, Bank }
import ./scale { height_y, margin }

pub view Straightedge(bank: Bank, band: Band, right: F64) {
  (low, high) = bank.ground_range(band)

  <rect
    class="straightedge"
    x={margin}
    y={height_y(high)}
    width={right - margin}
    height={max(height_y(low) - height_y(high), 0.5)}
  />
}
