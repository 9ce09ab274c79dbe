// What someone had on their screen when they moved a line on. A rule can't read a request, so each
// step leaves one of these in the State, and `State.rules` compares it with the line as it stood.
import calls { Seen }
import server/store
import ./lines { Version }
import ./review { Returning }
import ./warnings { Clearing, Warning }

// Only this module can make one, and only from a `Seen`. main.stet keeps the server from making
// those, so a mutation can't pass off the saved line as the one that was seen.
pub type Sighting {
  pub readonly version: Version,
  pub readonly warnings: Frozen<List<Warning>>,  // those that an officer chose to overrule
  pub readonly clearing: Clearing?,              // the same, for a return
}

pub fn of_one(seen: Seen<Version>) -> Sighting {
  claim result.version == seen.value

  Sighting { version: seen.value, warnings: Frozen.of([]), clearing: none }
}

pub fn of_return(seen: Seen<Returning>) -> Sighting {
  claim result.version == seen.value.version and result.clearing == seen.value.warning

  Sighting { version: seen.value.version, warnings: Frozen.of([]), clearing: seen.value.warning }
}

pub fn of_all(seen: Seen<List<Version>>, warnings: [Warning] = []) -> List<Sighting> {
  claim result.map(it => it.version) == seen.value
  claim every it in result { it.warnings == Frozen.of(warnings.list()) }

  shared = Frozen.of(warnings.list())
  seen.value.map(version => Sighting { version, warnings: shared, clearing: none })
}

// Each line's latest sighting, and whose it was. One is only needed until its change has ended, so
// they aren't saved. They can quote a draft, so main.stet lets only the rules read them.
pub type Sightings { by_line: store.Table<Text, (Text, Sighting), store.Unsaved> = store.Table() }

pub Sightings is store.Tables { may edit }

pub fn Sightings.new() -> Sightings { Sightings {} }

pub fn Sightings.put(edit self, user_id: Str, sighting: Sighting) {
  @by_line.put(sighting.version.id, (user_id, sighting))
}

pub fn Sightings.clear(edit self) { @by_line.clear() }

pub fn Sightings.by(self, user_id: Str, line_id: Str) -> Sighting? {
  (seen_by, sighting) = try @by_line.get(line_id)
  if seen_by == user_id { sighting } else { none }
}

pub spec fn Sightings.differ_only_at(self, before: Sightings, line_id: Text) -> Bool {
  @by_line.differs_only_at(before.by_line, line_id)
}
