// Where things go on the page: a header, and then a panel for each resistance. Distances are in
// pixels, and a row of text is placed by its baseline.

// These go across the page. The left margin is where each panel's plot starts.
pub const page_margin = 20
pub const left_margin = 124
pub const right_margin = 60
pub const notice_left = 200

// A panel measures across from its plot, so its names reach back to the page's margin.
pub const name_left = page_margin - left_margin

// The header's rows go down from the top of the page, and the legend follows the last.
const row_height = 20
pub const title_row = 30
pub const bus_row = title_row + row_height
pub const mode_row = bus_row + row_height
const gap_above_legend = 13
const legend_height = 25

// A panel has a rule along its top, then a row for its result if there's a mode, and then its body.
// The body is the same with or without a mode, so a panel measures down from the top of that.
pub const heading_row = 25
pub const lane_height = 80
pub const clock_top = 44
pub const data_top = clock_top + lane_height + 24
pub const lanes_bottom = data_top + lane_height
pub const cell_top = lanes_bottom + 8
pub const cell_height = 20
pub const axis_top = cell_top + cell_height + 6
const body_height = axis_top + 40

// All that a mode changes.
pub table Layout | last_header_row: Int | result_height: Int {
  plain          | bus_row              | 0
  with_mode      | mode_row             | row_height
}

pub fn Layout.legend_top(self) -> Int { @last_header_row + gap_above_legend }

fn Layout.panel_top(self, index: Size) -> Int {
  @legend_top() + legend_height + index * (@result_height + body_height)
}

pub fn Layout.body_top(self, index: Size) -> Int { @panel_top(index) + @result_height }

pub fn Layout.page_height(self, panel_count: Size) -> Int { @panel_top(panel_count) }
