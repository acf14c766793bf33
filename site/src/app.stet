// The Last Water Hole: dry an oasis a square at a time, until rivals drink from separate pools.
import icons { Icon }
import widgets/dialog
import widgets/toasts
import widgets/tooltips
import ./board { Board }
import ./commands
import ./draft
import ./game
import ./help { Help }
import ./herd { Herd }
import ./hint
import ./kept
import ./last_shown
import ./maker { Maker }
import ./my_oases { MyOases }
import ./own
import ./pointer
import ./progress
import ./scoreboard { LevelList, Tally, Victory }
import ./sharing { ShareDialog }
import ./sound
import ./words

// Nothing is saved but a result, which `Scores.record` takes only from a win, the games that
// are kept, the oasis that's showing, My oases, the draft and the sound setting.
claim never uses Storage.set except [
  progress.record,
  progress.save_unsaved,
  kept.save_game,
  last_shown.save,
  own.save,
  own.erase,
  draft.save,
  sound.toggle,
]

// A result comes only from a move, and never from a game that's brought back.
claim never uses progress.record except [game.dry]
claim never uses own.record except [game.dry]

// An oasis is removed only once the player has said so.
claim before own.erase(_) { dialog.confirm returned true }

view Page() {
  <div class="page dark" on.keydown={commands.press(event)}>
    <header>
      <h1>"The Last Water Hole"</h1>
      <LevelList/>
      <div class="own">
        <button
          class="plain"
          aria-current={if draft.is_open { "true" } else { "false" }}
          on.click={maker.open(event)}
        >
          "Make an oasis"
        </button>
        <button
          class="plain"
          aria-current={if game.stage is :own(_) and not draft.is_open { "true" } else { "false" }}
          on.click={my_oases.open()}
        >
          "My oases"
        </button>
      </div>
      <button
        class="ghost icon"
        aria-label="Sound"
        aria-pressed={sound.is_on}
        data-tip="Sound"
        on.click={sound.toggle()}
      >
        <Icon name={if sound.is_on { icons.volume_2 } else { icons.volume_x }}/>
      </button>
      <button
        class="ghost icon"
        aria-label="How to play"
        data-tip="How to play"
        on.click={commands.run(:help)}
      >
        <Icon name={icons.circle_question_mark}/>
      </button>
    </header>
    if draft.is_open { <Maker/> } else { <Game/> }
    if commands.is_help_open { <Help on.close={commands.close_help()}/> }
    if my_oases.is_open { <MyOases/> }
    <ShareDialog/>
    <dialog.ConfirmDialog/>
    <toasts.ToastList/>
    <tooltips.Tooltips/>
  </div>
}

view Game() {
  <main>
    <hgroup class="intro">
      <h2>{game.stage.name()}</h2>
      <p>
        {words.introduction(game.stage, game.listing)}
        if game.stage is :draft_try(_) {
          " "<button class="link" on.click={maker.open(event)}>"Back to drawing"</button>
        }
      </p>
    </hgroup>
    <Board/>
    <div class="report">
      if game.is_won {
        <Victory/>
      } else {
        <p role="status" class="notice {game.notice.tone.name}-notice">
          {game.notice.text}
          if pointer.is_by_touch and game.notice.tone == :forecast {
            <strong>" Tap again to dry it."</strong>
          }
        </p>
      }
    </div>
    <Controls/>
    <Tally/>
    <Herd/>
  </main>
}

view Controls() {
  <div class="controls">
    <button disabled={not game.history.can_undo()} on.click={game.go_back()}>
      <Icon name={icons.undo_2}/>"Undo"
    </button>
    <button disabled={not game.history.can_redo()} on.click={game.go_forward()}>
      <Icon name={icons.redo_2}/>"Redo"
    </button>
    <button disabled={game.play.weeks() == 0} on.click={game.start_over()}>
      <Icon name={icons.rotate_ccw}/>"Start over"
    </button>
    <button disabled={game.is_won} aria-busy={hint.ask.running} on.click={hint.ask()}>
      <Icon name={icons.lightbulb}/>"Hint"
    </button>
  </div>
}
