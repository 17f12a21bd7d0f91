// The stored data, and the rules that every change to it has to pass.
import server/saved_state { Tx }
import server/store

pub type SheetId = Text
pub type MemberId = Text
pub type Title = Text where 1 <= it.char_count() <= 200

pub data Sheet { title: Title, master: MemberId }

pub data SheetIndexes { master: store.Index<MemberId> }

pub SheetIndexes is store.Indexes<SheetId, Sheet> {
  fn add_keys(edit self, _id: SheetId, sheet: Sheet) { @master.add(sheet.master) }
}

// A person's place on a sheet. The master has one too.
pub data Seat { name: Text }

pub data SeatIndexes { member: store.Index<MemberId> }

pub SeatIndexes is store.Indexes<(SheetId, MemberId), Seat> {
  fn add_keys(edit self, key: (SheetId, MemberId), _seat: Seat) { @member.add(key.1) }
}

pub data State {
  sheets: store.Table<SheetId, Sheet, store.InMemory, SheetIndexes> = store.Table(),
  seats: store.Table<(SheetId, MemberId), Seat, store.InMemory, SeatIndexes> = store.Table(),
}

pub State is store.Tables

pub const database = saved_state.Database<State>.new()

pub State is saved_state.Stored {
  keeps_members = true

  fn rules(before: State, after: State, edit tx: Tx) {
    // A new table won't compile until it's listed here.
    State { sheets, seats } = after
    user = tx.user_id

    master_stays =
      sheets.all_changes(before.sheets, (_, was, now) => { now?.master == (was?.master else user) })

    kept_master_stays = tx.keeps_rule("whoever starts a sheet stays its master", master_stays)
    proved require kept_master_stays

    master_seats = seats.all_changes(before.seats, ((sheet, member), _, now) => {
      after.has_master(sheet, user) or (member == user and now is none)
    })

    kept_master_seats = tx.keeps_rule("only the master seats or dismisses others", master_seats)
    proved require kept_master_seats
  }
}

fn State.has_master(self, sheet: Str, member: Str) -> Bool {
  @sheets.get(sheet) is some(found) and found.master == member
}
