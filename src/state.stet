// The stored data, and the rules that every change to it has to pass.
import server/saved_state { Tx }
import server/store

pub type SheetId = Text
pub type MemberId = Text
pub type Title = Text where 1 <= it.char_count() <= 200

pub data Sheet { title: Title, master: MemberId }

pub type State { pub sheets: store.Table<SheetId, Sheet> = store.Table() }
pub State is store.Tables

pub const database = saved_state.Database<State>.new()

pub State is saved_state.Stored {
  keeps_members = true

  fn rules(before: State, after: State, edit tx: Tx) {
    // A new table won't compile until it's listed here.
    State { sheets } = after

    master_stays = sheets.all_changes(before.sheets, (_, was, now) => {
      now?.master == (was?.master else tx.user_id)
    })

    kept_master_stays = tx.keeps_rule("whoever starts a sheet stays its master", master_stays)
    proved require kept_master_stays
  }
}
