// The table's flower as the browser has it.
//
// It's kept in local storage, which every tab shares at once. A browser that's killed can take that
// back by a minute, so each save is backed up in a file, and a count of the saves tells which is
// newer. The shelf's area has a backup of its own, but doesn't say when that has been read, so the
// page couldn't wait for it before showing a message.
import browser
import json { Json }
import storage
import ../rules/code
import ../rules/design { Design }
import ./craft

const backup_key = "paper-lotuses.draft-backup"

data Backup { saves: Int, flower: Text }
Backup is Json { is_saved = true }

live flower =
  storage.slot<Text>("paper-lotuses.draft", "", on.outside_change: craft.take_up_saved())

live saves = storage.slot<Int>("paper-lotuses.draft-saves", 0, shows_notice: false)

pub live saved = design_of(@flower.value)

fn design_of(text: Str) -> Design { code.decode(text) else Design() }

pub fn save(design: Design) {
  @saves.read_again()
  put(Backup { saves: @saves.value + 1, flower: code.encode_whole(design) })
}

// The count goes second, so that it never vouches for an older flower.
fn put(latest: Backup) {
  @flower.set(latest.flower)
  @saves.set(latest.saves)
  back_up(latest)
}

action back_up(latest: Backup) {
  overlap if running

  _ = await Storage.set_file(backup_key, File([json.encode(latest)], "draft.json"))
}

// Puts back any flower that a crash has taken, and returns it.
pub fn recover() -> Design? {
  text = match await Storage.get_file(backup_key) {
    :found(file) => try await Files.read_text(file)
    :missing => ""
    :failed(_) => return none
  }

  backup = json.try_decode<Backup>(text) else Backup { saves: 0, flower: "" }
  if backup.saves > @saves.value {
    put(backup)
    return design_of(backup.flower)
  }

  // The page may have been closed before its last backup was written.
  latest = Backup { saves: @saves.value, flower: @flower.value }
  if backup != latest { back_up(latest) }
  none
}
