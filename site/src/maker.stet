// The screen on which the player draws an oasis.
import icons { Icon }
import widgets/dialog
import ./board { DraftBoard }
import ./commands
import ./draft
import ./focus
import ./game
import ./herd { Portrait }
import ./own
import ./rules/levels { levels }
import ./rules/packing { board_id }
import ./rules/plan { Plan }
import ./rules/tools { Tool }
import ./words

var is_copying = false

pub fn open(event: PointerEvent) {
  draft.open()
  focus.go_to_board_after(event)
}

fn try_draft(event: PointerEvent) {
  game.open(:draft_try(draft.design_to_try() else return))
  focus.go_to_board_after(event)
}

pub view Maker() {
  <main class="maker" aria-label="Make an oasis">
    <label class="name">
      "Name"
      <input autocomplete="off" value={draft.name} on.input={draft.rename(value)}/>
    </label>
    <div class="tools" role="group" aria-label="Tools">
      for index, (tool, shortcut) in commands.tool_keys key index {
        <ToolButton tool={tool} shortcut={shortcut}/>
      }
    </div>
    <DraftBoard/>
    <div class="report">
      <p role="status" class="notice {draft.notice.tone.name}-notice">{draft.notice.text}</p>
    </div>
    <div class="controls">
      <button disabled={not draft.history.can_undo()} on.click={draft.go_back()}>
        <Icon name={icons.undo_2}/>"Undo"
      </button>
      <button disabled={not draft.history.can_redo()} on.click={draft.go_forward()}>
        <Icon name={icons.redo_2}/>"Redo"
      </button>
      <button on.click={draft.clear()}><Icon name={icons.trash}/>"Clear"</button>
      <button on.click={@is_copying = true}><Icon name={icons.files}/>"Copy…"</button>
      <button class="primary" on.click={try_draft(event)}><Icon name={icons.play}/>"Try it"</button>
    </div>
    if @is_copying { <Sources/> }
  </main>
}

view ToolButton(tool: Tool, shortcut: Str) {
  live label = words.tool_label(tool)

  <button
    class="plain"
    aria-label={@label}
    aria-pressed={tool == draft.tool}
    aria-keyshortcuts={shortcut}
    data-tip="{@label} ({shortcut.upper_ascii()})"
    on.click={draft.pick(tool)}
  >
    <span class="emblem">
      match tool {
        :sand => <span class="sand"></span>
        :rock => <span class="rock"><Icon name={icons.mountain}/></span>
        :palm => <span class="palm"><Icon name={icons.tree_palm}/></span>
        :shallow => <span class="shallow"><Icon name={icons.droplet}/></span>
        :deep => <span class="deep"><Icon name={icons.droplets}/></span>
        :fish => <span class="fish"><Icon name={icons.fish}/></span>
        :animal(species) => <Portrait species={species}/>
        :turn => <span><Icon name={icons.rotate_cw}/></span>
        :remove => <span><Icon name={icons.eraser}/></span>
      }
    </span>
    <small>{@label}</small>
  </button>
}

fn copy_from(name: Str, plan: Plan) {
  draft.copy_in(name, plan)
  close_sources()
}

pub fn close_sources() { @is_copying = false }

view Sources() {
  <dialog.Dialog class="panel" aria-label="Copy an oasis" on.close={close_sources()}>
    <h2 tabindex="-1" autofocus>"Copy an oasis"</h2>
    <p>"Its start takes the place of your board, which Undo brings back."</p>
    <div class="sources">
      for index, level in levels key index {
        <button on.click={copy_from(level.name, Plan.copied_from(level.start))}>
          "{index + 1}. {level.name}"
        </button>
      }
      for listing in own.newest_first key board_id(listing.plan()) {
        <button on.click={copy_from(listing.design().name, listing.plan())}>
          {listing.design().name}
        </button>
      }
    </div>
    <footer><button on.click={close_sources()}>"Cancel"</button></footer>
  </dialog.Dialog>
}
