// What the browser keeps of the game, which all of its tabs share.
import storage
import ./circuit { Launch }
import ./history { History }
import ./morning { Morning }
import ./progress { Progress }
import ./record { Record }

live record_slot = storage.slot("office-roller-coaster", Record {})
live progress_slot = storage.slot("office-roller-coaster-progress", Progress {})

pub live record = @record_slot.value

// A tab reads this only as it opens a morning, so another tab can't move its train.
pub live progress = @progress_slot.value

pub fn save_result(take title: Text, launches: Int) {
  @record_slot.change(it => it.add(title, launches))
}

pub fn save_move(take title: Text, take history: History, take solution: List<Launch>) {
  @progress_slot.change(it => it.keep_move(title, history, solution))
}

pub fn save_hint(take morning: Morning, take history: History, take solution: List<Launch>) {
  @progress_slot.change(it => it.keep_hint(morning, history, solution))
}

pub fn save_pick(take title: Text) { @progress_slot.change(it => it.latest = title) }
