// What the feeds hold. Each desk has a feed, and the checkers share one.
//
// A *notice* is one numbered row of a feed, which a follower is sent as one line. Its *news* is
// what it says, and is one of five kinds:
//
//     Kind      For       About                          The line begins
//     bulletin  a desk    a tally and the total          CONFIRMED, DISPUTED or WITHDRAWN
//     contest   a desk    a tally that was withdrawn     CONTESTED
//     alert     checkers  a report that's on file        DISAGREEMENT, UNBALANCED, MERGED,
//                                                        RETRACTED or STRUCK
//     refusal   checkers  a report that isn't on file    REFUSED
//     finding   both      a station's declared figures   MISMATCH or LAPSED
//
// Alerts and refusals are in alerts.stet, and findings in findings.stet. A *rejection* isn't a
// notice, but the reason that an ERR reply gives.
part of state

// Tells a desk that a tally has joined its region's total or left it. `total` is the new total.
pub data Bulletin { station: Name, headline: Headline, tally: Tally, total: Total }

pub type Headline = withdrawn | confirmed | disputed

// These keep the names that are on disk, where a headline was first saved as a station's status.
pub Bulletin is store.Row { headline as "status" }
pub Headline is store.Row { withdrawn as "pending" }

// Tells a desk that a station is disputed, when this tally had been withdrawn from it already.
pub data Contest { station: Name, tally: Tally }

pub type DeskNews = bulletin(Bulletin) | finding(Finding) | contest(Contest)
pub type CheckerNews = alert(Alert) | finding(Finding) | refusal(Refusal)

// A feed's rows used to be bare bulletins or alerts, and only a record can be upgraded from those.
pub data DeskNotice { news: DeskNews }
pub data CheckerNotice { news: CheckerNews }

pub DeskNotice is store.Row {
  version = 2
  fn upgrade(take old: Bulletin) -> DeskNotice { DeskNotice { news: :bulletin(old) } }
}

pub CheckerNotice is store.Row {
  version = 2
  fn upgrade(take old: Alert) -> CheckerNotice { CheckerNotice { news: :alert(old) } }
}

// Finds the notices of a station's tally, in every desk's feed.
pub data ByStation { station: store.Index<Name> }

pub ByStation is store.Indexes<(Name, Int), DeskNotice> {
  fn add_keys(edit self, _id: (Name, Int), notice: DeskNotice) {
    match notice.news {
      :bulletin(news) => @station.add(news.station)
      :contest(news) => @station.add(news.station)
      :finding(_) => {}
    }
  }
}

pub type DeskFeeds = store.Table<(Name, Int), DeskNotice, store.InMemory, ByStation>

// The checkers hear of a refusal once for each station, team and blocking report.
pub data ByRefusal { refusal: store.Index<(Name, Name, Int)> }

pub ByRefusal is store.Indexes<Int, CheckerNotice> {
  fn add_keys(edit self, _number: Int, notice: CheckerNotice) {
    if notice.news is :refusal(news) {
      @refusal.add_unique((news.station, news.report.team, news.blocked_by))
    }
  }
}

pub type CheckerFeed = store.Table<Int, CheckerNotice, store.InMemory, ByRefusal>
