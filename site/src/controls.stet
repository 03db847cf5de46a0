// The pointer and the toolbar. A click uses the chosen tool, and a drag always marks.
import browser
import icons { Icon }
import ./effects
import ./keys
import ./picture/camera { Point }
import ./rules/hex { Cell }
import ./staking
import ./tools
import ./walking

// A press that slips by fewer pixels than this is still a click.
const slip = 12.0

// The two presses of a double click or tap are at most this far apart.
const double_click_ms = 500.0
const double_click_pixels = 40.0

pub type Tool = probe | mark

data Press { pointer: Int, pixel: Point, cell: Cell, tool: Tool, is_drag: Bool = false }

pub var tool = Tool.probe
var ongoing_press: Press? = none
var hover: Point? = none
var dialog_press: PointerEvent? = none

// The ground can slide under a pointer that's at rest, so this is worked out for each frame.
pub fn cursor() -> Cell? { effects.scene.camera.cell_at(try @hover) }

fn pixel_of(event: PointerEvent) -> Point { Point { x: event.x, y: event.y } }

// A finger isn't primary if another was down when it landed.
fn is_primary(event: PointerEvent) -> Bool {
  browser.event_of(event.handle)?.as<browser.PointerEvent>()?.is_primary == true
}

// If the first half of a double click closes a dialog, the second lands on the bog behind it.
fn is_meant_for_dialog(event: PointerEvent) -> Bool {
  first = @dialog_press else return false
  distance = (event.client_x - first.client_x).hypot(event.client_y - first.client_y)
  distance <= double_click_pixels and event.time_stamp - first.time_stamp <= double_click_ms
}

pub fn press_dialog(event: PointerEvent) { @dialog_press = event }

pub fn press(event: PointerEvent) {
  // A second finger calls off the first, since a pinch isn't meant as a probe.
  if @ongoing_press.take() is some(first) and first.pointer != event.id { return }
  if not is_primary(event) or is_meant_for_dialog(event) { return }
  if event.button != 0 and event.button != 2 { return }
  @hover = pixel_of(event)
  cell = cursor() else return
  chosen: Tool = if event.button == 2 or event.shift or event.ctrl { :mark } else { @tool }
  if tools.can_act {
    @ongoing_press = Press { pointer: event.id, pixel: pixel_of(event), cell, tool: chosen }
  }
}

pub fn move(event: PointerEvent) {
  keys.drop_aim()
  @hover = pixel_of(event)
  start = @ongoing_press else return
  cell = cursor() else return
  if start.pointer != event.id { return }
  if not start.is_drag {
    if cell == start.cell or (pixel_of(event) - start.pixel).length() < slip { return }
    @ongoing_press = Press { ..start, is_drag: true }
    tools.drag_to(start.cell)
  }

  tools.drag_to(cell)
}

pub fn release(event: PointerEvent) {
  start = @ongoing_press.take() else return
  cell = cursor() else return
  if start.pointer != event.id { return }
  if start.is_drag { tools.end_drag(cell) } else { use_tool(start.tool, start.cell) }
}

pub fn forget_pointer() {
  @ongoing_press = none
  @hover = none
}

fn use_tool(chosen: Tool, cell: Cell) {
  match chosen {
    :probe => tools.probe(cell)
    :mark => tools.mark(cell)
  }
}

pub view Toolbar() {
  live has_route = tools.can_act and not staking.stakes.is_empty()

  <div class="tools">
    <div class="segmented" role="group" aria-label="What a click does">
      <button aria-pressed={@tool == :probe} on.click={@tool = :probe}>
        <Icon name={icons.arrow_down_to_dot}/>"Probe"
      </button>
      <button aria-pressed={@tool == :mark} on.click={@tool = :mark}>
        <Icon name={icons.flag_triangle_right}/>"Mark"
      </button>
    </div>
    if walking.is_walking {
      <button class="icon" aria-label="Stop" on.click={walking.stop()}>
        <Icon name={icons.hand}/>
      </button>
    } else {
      <button
        class="icon"
        aria-label="Pull up a stake"
        data-tip="Pull up a stake"
        disabled={not @has_route}
        on.click={tools.pull_stake()}
      >
        <Icon name={icons.undo_2}/>
      </button>
    }
    <button class="primary" disabled={not @has_route} on.click={walking.start()}>
      <Icon name={icons.footprints}/>"Walk"
    </button>
  </div>
}
