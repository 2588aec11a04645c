// The copies that have been loaded in this browser. Each is stored once, in a file of its own, and
// merged into the games as they're read. So a load and a move never write to the same place, and
// neither can overwrite the other.
import browser
import json { Json }
import page
import storage
import ./merging { CopiedGame }

const folder = "loads/"

data Load { games: Map<Text, CopiedGame> }
Load is Json { is_saved = true }

// By the names of their files, from the first to be loaded.
var loads = Map<Text, Load>()

pub var is_waiting = true
pub var is_refused = false
pub live count = @loads.size

pub live keys = @loads.values().flat_map(load => load.games.keys())

pub live finished_keys = @loads.values().flat_map(load => {
  load.games.keys().filter(key => load.games[key].game.was_solved)
})

live other_tabs = storage.watch(folder, on.outside_change: read_soon())

// The loads that have this game, each with its name, apart from those that are named.
pub fn of(key: Str, except: [Text]) -> List<(Text, CopiedGame)> {
  var found = List<(Text, CopiedGame)>()
  for name, load in @loads {
    if load.games.get(key) is some(copied) and not except.has(name) { found.push((name, copied)) }
  }

  found
}

pub action read_soon() {
  queue if running

  await read()
}

pub fn read() {
  @is_refused = not await take_in_files()
  @is_waiting = false
}

fn take_in_files() -> Bool {
  files = await Storage.files(folder) else return false
  @loads.retain((name, _) => files.any(((stored, _)) => stored == name))
  for (name, file) in files {
    if @loads.has(name) { continue }
    bytes = await Files.read_bytes(file) else return false

    // A damaged file mustn't keep the rest from being read.
    await show(name, json.try_decode<Load>(bytes.utf8_lossy()) else Load { games: Map() })
  }

  true
}

// Keeps any new load from showing for a moment.
pub action hold_back() {
  restart if running

  await sleep(750ms)
}

fn show(name: Str, take load: Load) {
  await until not hold_back.running
  @loads[name] = load
}

// Stores a load, and returns whether it's on disk. `choose` gives its games, or none to give up.
// Tabs take turns at this, so that no load is put ahead of one that has been shown.
pub fn add(choose: fn() -> Map<Text, CopiedGame>?) -> Bool {
  // A page that's served over plain HTTP has no locks.
  if not navigator.supports("locks") { return await append(choose) }
  _ = await navigator.locks.request(folder, _ => {
    if not await append(choose) {
      fail BrowserError { name: "AbortError", message: "Not stored." }
    }
  }) catch _ {
    return false
  }

  true
}

fn append(choose: fn() -> Map<Text, CopiedGame>?) -> Bool {
  await read()
  games = choose() else return false
  games.is_empty() or await write(Load { games })
}

fn write(take load: Load) -> Bool {
  claim result == Storage.set_file returned true

  // The count puts the files in order, and the rest is a name that no earlier load has had.
  name = "{folder}{@count.zero_pad(9)}-{page.uuid()}"
  file = Files.from_bytes("", "application/json", json.encode(load))
  if not await Storage.set_file(name, file) { return false }
  await show(name, load)
  true
}
