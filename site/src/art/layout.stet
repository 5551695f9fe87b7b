// Where things go on the parchment, in the units of its SVG.
import ../span { Span }
import ./geometry { Frame }

pub const page_width = 480.0
pub const text_left = 86.0
pub const text_right = 398.0
pub const initials_right = 204.0
pub const head_height = 104.0
const foot_height = 88.0

// The height that's left for the rows on a phone of 390 by 800, above the desk.
const phone_rows_height = 500.0

pub data Layout { rows: Size, is_narrow: Bool = false }

// A page with few lines spreads them out, and in a narrow window, one with many closes them up.
pub fn Layout.row_height(self) -> F64 {
  usual = (330.0 / F64(@rows)).clamp(44.0, 70.0)
  if @is_narrow { min(usual, phone_rows_height / F64(@rows)) } else { usual }
}

pub fn Layout.row_top(self, row: Int) -> F64 { head_height + F64(row) * @row_height() }

pub fn Layout.height(self) -> F64 { @row_top(@rows) + foot_height }

// The painted ground of an initial. It stands against the text, and a short one is narrower.
pub fn Layout.panel(self, span: Span) -> Frame {
  height = F64(span.height()) * @row_height() - 8.0
  width = min(height, initials_right - text_left - 4.0)
  Frame { left: initials_right - 4.0 - width, top: @row_top(span.top) + 4.0, width, height }
}

// The letter fills its panel, until it would be too thin to read.
pub fn letter_frame(panel: Frame) -> Frame {
  inner = panel.inset(panel.width * 0.13, panel.width * 0.14)
  inner.inset(0.0, max(inner.height - 2.2 * inner.width, 0.0) / 2.0)
}
