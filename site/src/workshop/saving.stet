// The table's flower as the browser has it.
//
// It's kept in local storage, which every tab shares at once. A browser that's killed can take that
// back by a minute, so each save is backed up in a file, and a count of the saves tells which is
// newer. The shelf's area has a backup of its own, but doesn't say when that has been read, so the
// page couldn't wait for it before showing a message.
import browser
import json { Json }
import storage
import ../rules/code
import ../rules/design { Design }

const backup_key = "paper-lotuses.draft-backup"

data Backup { saves: Int, flower: Text }
Backup is Json { is_saved = true }

live saves = storage.slot<Int>("paper-lotuses.draft-saves", 0, shows_notice: false)

fn design_of(text: Str) -> Design { code.decode(text) else Design() }

// `on.outside_change` is called when another tab has saved a flower.
pub helper saved_flower(on.outside_change) {
  live flower =
    storage.slot<Text>("paper-lotuses.draft", "", on.outside_change: on.outside_change())

  pub live design = design_of(@flower.value)

  pub fn save(draft: Design) {
    @saves.read_again()
    put(@flower, Backup { saves: @saves.value + 1, flower: code.encode_whole(draft) })
  }

  // Puts back any flower that a crash has taken, and returns it.
  pub fn recover() -> Design? {
    text = match await Storage.get_file(backup_key) {
      :found(file) => try await Files.read_text(file)
      :missing => ""
      :failed(_) => return none
    }

    backup = json.try_decode<Backup>(text) else Backup { saves: 0, flower: "" }
    if backup.saves > @saves.value {
      put(@flower, backup)
      return design_of(backup.flower)
    }

    // The page may have been closed before its last backup was written.
    latest = Backup { saves: @saves.value, flower: @flower.value }
    if backup != latest { back_up(latest) }
    none
  }
}

// This is outside the helper so that the claim in app.stet on who writes to storage can name it.
// The count goes second, so that it never vouches for an older flower.
fn put(flower: storage.slot<Text>, latest: Backup) {
  flower.set(latest.flower)
  @saves.set(latest.saves)
  back_up(latest)
}

action back_up(latest: Backup) {
  overlap if running

  _ = await Storage.set_file(backup_key, File([json.encode(latest)], "draft.json"))
}
