// The ways to find a row other than by its key.
part of state

// Few incidents last longer than this, apart from those that are still open.
pub const usual_length = 24h

// `long_ends` has just those few, so a search of one time needn't read all that came after it.
pub data IncidentIndexes { ends: store.Index<Moment>, long_ends: store.Index<Moment> }

pub IncidentIndexes is store.Indexes<Text, Incident> {
  fn add_keys(edit self, _id: Text, incident: Incident) {
    Span { from, until } = incident.span()
    @ends.add(until)
    if until > from + usual_length { @long_ends.add(until) }
  }
}

// In an index, this takes the place of a customer's name if an entry isn't for just one.
pub const anyone = ""

pub data BulletinIndexes {
  addressee: store.Index<Text>,
  starts: store.Index<Text>,  // By incident, the posts that can set its start.
}

pub BulletinIndexes is store.Indexes<Int, Bulletin> {
  fn add_keys(edit self, _number: Int, bulletin: Bulletin) {
    @addressee.add(bulletin.addressee())
    if bulletin.cause is :post(:opened | :corrected) { @starts.add(bulletin.incident) }
  }
}

pub data WindowIndexes { ends: store.Index<Moment> }

pub WindowIndexes is store.Indexes<Text, Window> {
  fn add_keys(edit self, _id: Text, window: Window) { @ends.add(window.span().until) }
}

pub data NoticeIndexes {
  addressee: store.Index<Text>,
  window_and_addressee: store.Index<(Text, Text)>,
}

pub NoticeIndexes is store.Indexes<Int, Notice> {
  fn add_keys(edit self, _number: Int, notice: Notice) {
    @addressee.add(notice.addressee())
    @window_and_addressee.add((notice.window, notice.addressee()))
  }
}
