// What clients and the server say to each other. Each line is one JSON object.
import format { Flat }
import json { Json }
import ./approaches { Approach }
import ./arena { Name, Placement }
import ./arrivals { Arrival }
import ./contacts { Contact }
import ./favor { Verdict }
import ./grid { Cell }
import ./refusal { Refusal }
import ./region { Region }
import ./sight { Span }
import ./sightlines { Length, Sightline }
import ./spawn { Spawn }
import ./stealth { Slack }
import ./strip { Spacing }

const max_results = 2000
const default_slack = 100

// This only decides what's listed. It needn't agree with places.stet's `verdict_spacing`.
const default_spacing = 4

// The client chooses a request's id, and every message that answers the request carries it.
pub type RequestId = Int

// No two maps, or states of one map, have the same version while the server runs.
pub type Version = Int

data Request is Json { id: RequestId, command: Flat<Command> }

pub type Command =
  | upload(Upload)
  | place(Place)
  | download(Target)
  | delete(Target)
  | list
  | visible(Cursor)
  | arrivals(Target)
  | contacts(ContactsQuery)
  | sightlines(SightlinesQuery)
  | approaches(ApproachesQuery)
  | cancel(Cancel)

pub Command is Json { tag = :member("op") }

// A map, and the version that it's expected to be at. A request that names a version is refused
// unless that's the current one.
pub data Target { map: Name, version: Version? = none }

// The requests below spell out a Target's fields, and other modules get them from `target()`. A
// Flat<Target> would read the same JSON, but its fields are checked last, which would change the
// error for a request with two mistakes.

pub data Upload {
  map: Name,
  version: Version? = none,
  rows: List<Text>,
  objectives: Map<Name, Cell> = Map(),
}

pub data Place { map: Name, version: Version? = none, tiles: List<Placement> }
pub data Cursor { map: Name, version: Version? = none, from: Cell }

pub type Limit = Int where 1 <= it <= max_results

pub data ContactsQuery {
  map: Name,
  version: Version? = none,
  spacing: Spacing = default_spacing,
  limit: Limit = max_results,
}

pub data SightlinesQuery {
  map: Name,
  version: Version? = none,
  longer_than: Length,
  spacing: Spacing = default_spacing,
  limit: Limit = max_results,
}

pub data ApproachesQuery { map: Name, version: Version? = none, slack: Slack = default_slack }

pub fn Upload.target(self) -> Target {
  // State.upload's claims are about the target, so this carries them back to the request.
  claim result.map == @map and result.version == @version

  Target { map: @map, version: @version }
}

pub fn Place.target(self) -> Target { Target { map: @map, version: @version } }
pub fn Cursor.target(self) -> Target { Target { map: @map, version: @version } }
pub fn ContactsQuery.target(self) -> Target { Target { map: @map, version: @version } }
pub fn SightlinesQuery.target(self) -> Target { Target { map: @map, version: @version } }
pub fn ApproachesQuery.target(self) -> Target { Target { map: @map, version: @version } }

pub data Cancel { call: RequestId }

pub data Message is Json { id: RequestId? = none, version: Version? = none, body: Flat<Body> }

pub type Body =
  | stored(Stored)
  | map(Contents)
  | deleted
  | maps(Names)
  | view(View)
  | started
  | arrival(Arrival)
  | contact(Contact)
  | sightline(Sightline)
  | spawn(Spawn)
  | approach(Approach)
  | done(Summary)
  | outdated(Outdated)
  | canceled
  | cancel_result(CancelResult)
  | error(Refusal)

pub Body is Json { tag = :member("type") }

pub data Stored { changed: Region? }
pub data Contents { rows: List<Text>, objectives: Map<Name, Cell> }
pub data Names { names: List<Name> }
pub data View { spans: List<Span>, covered: List<Cell> }
pub data CancelResult { was_open: Bool }

pub data Summary {
  count: Size,
  has_more: Bool,
  unreachable: List<Name>? = none,  // the objectives that neither team can reach, if there are any
  verdict: Verdict?,
}

// A map that was deleted has no new version.
pub data Outdated { new_version: Version?, changed: Region }

// Whether this is the last message under its id.
pub fn Body.ends_call(self) -> Bool {
  match self {
    :started | :arrival(_) | :contact(_) | :sightline(_) | :spawn(_) | :approach(_) => false
    :stored(_) | :map(_) | :deleted | :maps(_) | :view(_) | :cancel_result(_) => true
    :done(_) | :outdated(_) | :canceled | :error(_) => true
  }
}

pub spec fn Body.is_result(self) -> Bool {
  self is :arrival(_) | :contact(_) | :sightline(_) | :spawn(_) | :approach(_)
}

pub fn Message.new(id: RequestId?, version: Version?, take body: Body) -> Message {
  Message { id, version, body: Flat(body) }
}

pub fn Message.error(id: RequestId?, take refusal: Refusal) -> Message {
  Message(id, none, :error(refusal))
}

pub fn Message.line(self) -> Text { "{json.encode(self)}\n" }

// Reads just a request's id, so that a mistake in the rest of it can be answered under that id.
pub fn read_id(line: [u8]) -> RequestId fails Refusal {
  lenient = json.Options { allow_duplicates: true, keep_deeper_raw: true }
  json.parse_with(line, lenient).at("id").int() catch e {
    fail Refusal(:bad_request, e.public_message())
  }
}

// An unknown field is refused, or a misspelled option would silently take its default.
pub fn read_command(line: [u8]) -> Command fails Refusal {
  request = json.decode_strict<Request>(line) catch e {
    fail Refusal(:bad_request, e.public_message())
  }

  request.command.value
}
