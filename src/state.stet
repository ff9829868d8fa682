// The stored data.
part state/clock, state/indexes, state/rules

import server/saved_state { Tx }
import server/store
import ./access { Role }
import ./bulletin { Bulletin }
import ./catalog { Needs, Offering }
import ./customers { Customer }
import ./history { History }
import ./incident { Incident }
import ./notice { Notice }
import ./spans { Span }
import ./window { Window }

pub type State {
  pub components: store.Table<Text, History<Needs>> = store.Table(),
  pub offerings: store.Table<Offering, History<Needs>> = store.Table(),
  pub customers: store.Table<Text, Customer> = store.Table(),
  // The customer that each user works for, by the user's id. Staff have no row.
  pub employers: store.Table<Text, Text> = store.Table(),
  pub incidents: store.Table<Text, Incident, store.InMemory, IncidentIndexes> = store.Table(),
  pub bulletins: store.Table<Int, Bulletin, store.InMemory, BulletinIndexes> = store.Table(),
  // By customer and incident, the number of the bulletin that first showed it to them.
  pub shown: store.Table<(Text, Text), Int> = store.Table(),
  pub windows: store.Table<Text, Window, store.InMemory, WindowIndexes> = store.Table(),
  // By window and offering, whether the one affected the other. With no row, it never has.
  pub reach: store.Table<(Text, Offering), History<Bool>> = store.Table(),
  pub notices: store.Table<Int, Notice, store.InMemory, NoticeIndexes> = store.Table(),
  last_tick: Moment = Moment.epoch(),
}

pub State is store.Tables

// All that an incident's impact depends on. It has no customer's account in it, so code that's
// only given this can't leak one.
pub data Records {
  components: store.Table<Text, History<Needs>>,
  offerings: store.Table<Offering, History<Needs>>,
  incidents: store.Table<Text, Incident, store.InMemory, IncidentIndexes>,
}

// A copy of a table shares its rows, so this is cheap.
pub fn State.records(self) -> Records {
  Records { components: copy @components, offerings: copy @offerings, incidents: copy @incidents }
}

// The ids of the windows that haven't ended by `time`.
pub fn State.windows_after(self, time: Moment) -> List<Text> {
  claim every id: Text {
    result.has(id) == (@windows.row(id) is some(window) and time < window.span().until)
  }

  @windows.all_by(it => it.ends).after(time).keys()
}

pub const database = saved_state.Database<State>.new()

// Whether feeds have only gained entries since `before`, numbered by the ticks in between.
pub spec fn State.extends_feeds(self, before: State) -> Bool {
  (earlier, latest) = (before.last_tick.micros(), @last_tick.micros())
  earlier <= latest
    and every number: Int {
      identical(@bulletins.row(number), before.bulletins.row(number))
        or (before.bulletins.row(number) is none and earlier < number <= latest)
    }
    and every number: Int {
      identical(@notices.row(number), before.notices.row(number))
        or (before.notices.row(number) is none and earlier < number <= latest)
    }
    and every key: (Text, Text) {
      @shown.row(key) == before.shown.row(key)
        or (before.shown.row(key) is none
          and @shown.row(key) is some(first)
          and earlier < first <= latest)
    }
}
