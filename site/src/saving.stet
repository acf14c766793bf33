// Saves what a step of play has changed, and makes up for saves that have failed.
//
// When the browser won't store something, play goes on, and the tab holds on to it. How it gets
// saved in the end depends on what a late save would do to another tab's:
//
// - Results (progress.stet) and My oases (own.stet) are merged with what's stored, and the better
//   is kept. A late save can lose nothing, so they're tried again at every step of any game.
// - Two games of one oasis (kept.stet) can't be merged, and nor can two drafts (draft.stet). A late
//   save would write over newer work, so each is saved only when the player next changes it.
//
// Results and the draft are each one value, in a slot, which warns of a failure by itself. My oases
// and the games have a key each, so their files have to note what's unsaved, and own.stet warns.
import ./kept
import ./own
import ./progress
import ./rules/play { Play }
import ./rules/stage { Stage }

// It's for a move, Undo, Redo or Start over.
pub fn save_step(stage: Stage, play: Play) {
  outcome = kept.save_game(stage, play)

  // A game of the twelve goes unsaved without a warning.
  if outcome == :failed and stage is :own(_) { own.warn_of_unsaved() }
  progress.save_unsaved()
  own.save_unsaved()
}
