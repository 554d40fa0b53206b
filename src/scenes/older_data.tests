// Starting on the data that earlier builds saved.
import server/scenarios { start }
import ./cast { posted, swapped, with_broker, zero }
import ./client { feed_of, headlines, reconnect, rejection, report, send }

with scenarios

// The broker from before there were declarations ran the test of strikes at four stations. These
// are the files that it saved, and the notices that it then gave.
pub const older_data = embed "../../test/older_broker/"
pub const older_volta_feed: Str = embed "../../test/older_broker/volta.txt"
pub const older_checkers_feed: Str = embed "../../test/older_broker/esi.txt"

// That data has only Volta's first four stations.
const grown = `"volta": ["d1", "d2", "d3", "d4", "d10"], "oti": ["e1"]`

test "an older broker's data opens with its notices as they were, and every station in the audit" {
  with_broker(grown, older_data, () => {
    expect feed_of("volta").join("\n") == older_volta_feed.trim_end()
    expect feed_of("esi").join("\n") == older_checkers_feed.trim_end()
    expect send("volta", "AUDIT volta")
      == "OK region=volta all=5 matches=0 differs=0 unverified=0 undeclared=2 waiting=3"
        + " | confirmed : {zero} | declared : {zero}"
  })
}

test "a station can move in the very start that gives an older broker's data its audit" {
  with_broker(`"volta": ["d2", "d3", "d4", "d10"], "oti": ["d1", "e1"]`, older_data, () => {
    expect send("esi", "LIST oti undeclared").lines()[1..]
      == ["station=d1 version=0 status=confirmed reports=4 | confirmed : {posted}"]
    expect send("volta", "AUDIT volta").contains(" all=4 ")
    expect feed_of("oti")
      == ["1 CONFIRMED station=d1 : {posted} | region=oti stations=1 : {posted}"]
    expect feed_of("volta")[10..]
      == ["11 WITHDRAWN station=d1 : {posted} | region=volta stations=1 : {posted}"]
  })
}

// ## A region that was emptied by the first start on older data

const volta_emptied = `"volta": [], "oti": ["d1", "d2", "d3", "d4"]`

// The broker from before there was CONTESTED made that start. Hawks then disputed d1, and owls
// confirmed d3 and retracted their report. It saved these files.
const emptied_data = embed "../../test/emptied_region/"

test "an emptied region has an audit and lists, whichever broker made that start" {
  with_broker(volta_emptied, each(older_data, emptied_data), () => {
    if each(false, true) { start([]) }
    for caller in ["volta", "esi"] {
      reconnect(caller)
      expect send(caller, "AUDIT volta")
        == "OK region=volta all=0 matches=0 differs=0 unverified=0 undeclared=0 waiting=0"
          + " | confirmed : {zero} | declared : {zero}"
      expect send(caller, "LIST volta differs") == "OK region=volta check=differs lines=0 more=no"
    }

    expect rejection("esi", "AUDIT nowhere") == "no_such_region"
  })
}

test "a withdrawal that an earlier broker saved is contested by the next dispute to begin" {
  with_broker(volta_emptied, emptied_data, () => {
    // D1 was disputed already.
    expect report("d1 kojo owls kojo-photo {swapped}").ends_with("status=disputed")
    expect feed_of("volta").size == 12 and feed_of("oti").size == 5

    for station in ["d3", "d4"] { _ = report("{station} efua hawks efua-photo {swapped}") }
    _ = send("hawks", "RETRACT d1 5")
    expect send("owls", "RETRACT d1 6").ends_with("status=confirmed")
    _ = report("d1 efua hawks efua-notes {swapped}")
    expect feed_of("volta")[12..]
      == ["13 CONTESTED station=d4 : {posted}", "14 CONTESTED station=d1 : {posted}"]
    expect feed_of("oti")[5] == "6 CONTESTED station=d3 : {posted}"
    expect headlines("oti")[6..] == ["DISPUTED", "CONFIRMED", "DISPUTED"]
  })
}
