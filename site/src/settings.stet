// What the visitor has chosen with the controls.
import ./grid { Grid }
import ./tool { Implement, Tool }

pub var tool = Tool.charge
pub var brush_size = 6
pub var shows_field = true

pub fn choose(chosen: Tool) { @tool = chosen }

pub fn set_brush_size(size: Int) { @brush_size = size.clamp(1, 10) }

pub fn toggle_field() { @shows_field = not @shows_field }

pub fn implement_for(grid: Grid) -> Implement? { @tool.implement(@brush_size, grid) }
