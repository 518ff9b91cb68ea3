// The team's time zone, and the date there. The zone's name is saved in the data folder, so a start
// needn't give it.
import error
import io
import time { Date }
import tzdata
import zone { Zone }
import server/config

pub fn today_in(team_zone: Zone) -> Date { team_zone.to_local(Clock.now()).date }

// Returns the zone that's named, or else the saved one, or else UTC, once that's on the disk.
// Call it while the engine has the folder open, so that a second server can't change the zone.
pub fn open(folder: Path, named: Text?) -> Zone fails io.Error | error.Error {
  // A saved zone is replaced only by one that's named.
  claim before io.save(_, contents, _) {
    if named is some(name) { contents == name.bytes } else { last saved_name(_) returned none }
  }

  claim never uses files except [files.read, io.save, io.sync]

  file: Path = "{folder}/zone"
  saved = saved_name(file)
  name = named else saved else "UTC"
  team_zone = tzdata.load(name)
    else fail config.exit_error(4, "the saved time zone is damaged or unknown, so give --zone")

  if saved == name {
    // Saving again would fail on a full disk. But the last start may have died before its sync.
    io.sync(folder)
  } else {
    if saved is some(previous) {
      Log.line("changing the team's time zone from {previous} to {name}")
    }

    io.save(file, name)
  }

  team_zone
}

fn saved_name(file: Path) -> Text? {
  contents = io.read(file) catch io.Error { reason: :missing, .. } { return none }
  contents.utf8_lossy().trim()
}
