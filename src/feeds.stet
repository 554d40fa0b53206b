// A client's place in the numbered notices that it's sent. They're read from the store, so one that
// is slow or offline delays nobody and misses nothing.
import ./names { Name }
import ./rejection { Rejection }
import ./state { State }
import ./wording

const batch_size = 32

pub type Feed = desk(region: Name) | checkers

pub fn Feed.latest(self, state: State) -> Int {
  match self {
    :desk(region) => state.desk_feeds.count_under(region)
    :checkers => state.checker_feed.size()
  }
}

fn Feed.notice(self, state: State, number: Int) -> Text {
  // What goes out under a region's name is that region's bulletin with this number.
  claim before wording.bulletin(named, news) {
    state.desk_feeds.row((named, number))?.news == some(:bulletin(news))
  }

  // A desk is only sent a finding or a contest from its own feed.
  claim before wording.finding(news) {
    if self is :desk(region) {
      state.desk_feeds.row((region, number))?.news == some(:finding(news))
    }
  }

  claim before wording.contest(news) {
    self is :desk(region) and state.desk_feeds.row((region, number))?.news == some(:contest(news))
  }

  match self {
    :desk(region) => {
      notice = state.desk_feeds.get((region, number)) else panic("a feed has no gaps")
      match notice.news {
        :bulletin(bulletin) => wording.bulletin(region, bulletin, state.columns)
        :finding(finding) => wording.finding(finding, state.columns)
        :contest(contest) => wording.contest(contest, state.columns)
      }
    }
    :checkers => {
      notice = state.checker_feed.get(number) else panic("a feed has no gaps")
      match notice.news {
        :alert(alert) => {
          station = state.stations.get(alert.station) else panic("a station is never removed")
          wording.alert(alert, station.evidence.entries, state.columns)
        }
        :finding(finding) => wording.finding(finding, state.columns)
        :refusal(refusal) => wording.refusal(refusal, state.columns)
      }
    }
  }
}

pub type Cursor { pub readonly feed: Feed, last_sent: Int }

pub fn Feed.follow_after(self, state: State, number: Int) -> Cursor {
  // Waiting for that number would skip the notices before it.
  if number > @latest(state) { fail Rejection.no_such_notice }
  Cursor { feed: self, last_sent: number }
}

pub fn Cursor.is_behind(self, state: State) -> Bool { @last_sent < @feed.latest(state) }

// Returns the lines for the next few notices, and moves past them.
pub fn Cursor.advance(edit self, state: State) -> Text {
  last = min(@last_sent + batch_size, @feed.latest(state))
  var lines = ""
  while @last_sent < last {
    @last_sent += 1
    lines.add("{@last_sent} {@feed.notice(state, @last_sent)}\n")
  }

  lines
}
