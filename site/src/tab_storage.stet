// Keeps the tab's latest rounds in the browser.
import storage
import ./memory { Memory }
import ./puzzle { Puzzle }
import ./round { Round }

// This belongs to the tab, so a friend or a new tab starts afresh. Where the browser refuses to
// store it, a notice at every move would be worse than forgetting.
live memory = storage.slot("rounds", Memory {}, area: :tab, shows_notice: false)

pub live has_failed = @memory.has_failed

pub fn recall(puzzle: Puzzle) -> Round { @memory.value.recall(puzzle) }

// Another page of the tab may have stored something since this one last looked.
pub fn read_again() { @memory.read_again() }

// It becomes the newest of the tab's rounds.
pub fn keep(round: Round) { @memory.change(it => it.keep(round)) }
