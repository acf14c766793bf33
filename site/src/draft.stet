// The state of the one draft that the player draws.
import json { Json }
import storage
import unicode
import extra/undo
import ./notices { Notice }
import ./rules/design { Design }
import ./rules/grid { Square }
import ./rules/plan { Plan }
import ./rules/tools { Tool, use_tool }
import ./words

// The name is as it was typed, so it may not be fit to use yet.
data Draft { name: Text = "My oasis", plan: Plan = Plan() }
Draft is Json

// Undo would erase what another tab has drawn.
live saved = storage.slot("draft", Draft {}, on.outside_change: @history.clear())
pub live name = @saved.value.name
pub live plan = @saved.value.plan
pub var history = undo.History<Plan>.new(max_steps: Size.largest())

pub var is_open = false
pub var tool = Tool.shallow
pub var notice = notices.about_tool(:shallow)

pub fn open() {
  @is_open = true
  @notice = notices.about_tool(@tool)
}

pub fn close() { @is_open = false }

pub fn rename(typed: Str) { save(Draft { name: typed, plan: @plan }) }

pub fn pick(chosen: Tool) {
  @tool = chosen
  @notice = notices.about_tool(chosen)
}

pub fn use_tool_on(square: Square) {
  next = use_tool(@plan, @tool, square) catch objection {
    @notice = Notice { text: words.objection_to(square, objection), tone: :refusal }
    return
  }

  redraw(next, "{words.tile_label(next, square)}.")
}

// Says why, if the draft isn't fit to try.
pub fn design_to_try() -> Design? {
  Design.of(unicode.trim(@name), @plan) catch flaw {
    @notice = Notice { text: words.about_flaw(flaw), tone: :refusal }
    return none
  }
}

pub fn clear() { redraw(Plan(), "The board is clear. Undo brings it back.") }

pub fn copy_in(source: Str, start: Plan) { redraw(start, "This is a copy of {source}.") }

pub fn go_back() {
  var then = copy @plan
  if @history.undo(edit then) { show(then, "Undone.") }
}

pub fn go_forward() {
  var then = copy @plan
  if @history.redo(edit then) { show(then, "Redone.") }
}

fn redraw(next: Plan, news: Str) {
  if next != @plan { @history.record(@plan) }
  show(next, news)
}

fn show(next: Plan, news: Str) {
  save(Draft { name: @name, plan: next })
  @notice = Notice { text: news }
}

// The last tab to change the draft wins, with the one that it shows. After a failed save, `change`
// wouldn't write over another tab's. saving.stet says why a failed one isn't tried again.
fn save(shown: Draft) { @saved.set(shown) }
