// The nine-theater example as values, which the command's tests build their cases from.
import json { Json }

pub const example_file: [u8] = embed "../../examples/nine-theaters.json"
const report_file: [u8] = embed "../../examples/nine-theaters.txt"
pub const example_report: Text = report_file.utf8_lossy()

// A request, a signed license or a right. It's any JSON object, so it can hold a mistake too.
pub data Entry { tree: json.Tree }

pub Entry is StandIn {
  fn stand_in(self) -> json.Tree { copy @tree }
  fn from_stand_in(take tree: json.Tree) -> Entry? { Entry { tree } }
}

pub data CaseFile {
  places: json.Tree,
  distances: List<(Text, Text, Int)>,
  unlisted_farther_than: Int,
  rights: List<Entry> = [],
  licensed: List<Entry> = [],
  requests: List<Entry>,
}

pub CaseFile is Json

pub const example: CaseFile = json.decode_strict<CaseFile>(example_file) catch _ {
  panic("the example is a case file")
}

pub const hudsons_right: Entry = example.rights[0]
pub const lakefront: Entry = request_from("Lakefront Rep")
pub const elm_city: Entry = request_from("Elm City Stage")
pub const bowery: Entry = request_from("Bowery Playhouse")
pub const cream_city: Entry = request_from("Cream City Players")
pub const puget: Entry = request_from("Puget Theater")
pub const open_road: Entry = request_from("Open Road Company")
pub const tanner_street: Entry = request_from("Tanner Street Theatre")
pub const north_star: Entry = request_from("North Star Ensemble")
pub const sheridan_road: Entry = request_from("Sheridan Road Studio")

// Without its world premiere, only its exclusivity is in anyone's way.
pub const unbilled_lakefront: Entry = lakefront.set_run(`"premiere": null`)

// In the example, Hudson has its right but doesn't ask for a run.
pub const hudsons_request: Entry = entry(`
  "theater": "Hudson Workshop", "guarantee": 10000, "runs": [
    {"place": "New York", "opens": "2027-11-05", "closes": "2027-11-28"}
  ]
  `)

fn request_from(theater: Str) -> Entry {
  example.requests.first_where(request => request.tree.at("theater").as_text() == theater)
    else panic("the example has no such theater")
}

// Fields are written as in the file, without the braces around them.
pub fn entry(fields: Str) -> Entry {
  Entry { tree: json.Tree.read_json("\{{fields}}") else panic("the fields aren't JSON") }
}

fn Entry.is_named_like(self, other: Entry) -> Bool {
  ["theater", "holder"].all(field => @tree.get(field) == other.tree.get(field))
}

// Adds these fields, or replaces them.
pub fn Entry.set(self, fields: Str) -> Entry {
  :object(added) = entry(fields).tree else panic("an entry is an object")
  var tree = copy @tree
  for at, name in added.names { _ = tree.put(name, added.values[at]) }
  Entry { tree }
}

// The same, for one of its runs.
pub fn Entry.set_run(self, fields: Str, stop: Int = 0) -> Entry {
  var runs = copy (@tree.list_at("runs") else panic("it has no runs"))
  runs[stop] = Entry { tree: runs[stop] }.set(fields).tree
  @set("\"runs\": {json.encode(runs)}")
}

pub fn Entry.playing(self, opens: Str, closes: Str) -> Entry {
  @set_run("\"opens\": \"{opens}\", \"closes\": \"{closes}\"")
}

pub fn Entry.without(self, field: Str) -> Entry {
  var tree = copy @tree
  _ = tree.remove(field) else panic("it has no such field")
  Entry { tree }
}

// The example's places and distances, with just these entries.
pub fn on_map(rights: [Entry] = [], licensed: [Entry] = [], requests: [Entry] = []) -> CaseFile {
  CaseFile { ..example, rights, licensed, requests }
}

// Puts the entry in place of the one that has the same theater, or the same holder.
pub fn CaseFile.changing(self, changed: Entry) -> CaseFile {
  case = CaseFile {
    ..self,
    rights: with_change(@rights, changed),
    licensed: with_change(@licensed, changed),
    requests: with_change(@requests, changed),
  }

  if case == self { panic("nothing was changed") }
  case
}

fn with_change(entries: [Entry], changed: Entry) -> List<Entry> {
  entries.map(listed => if listed.is_named_like(changed) { changed } else { listed })
}

pub fn CaseFile.adding(self, request: Entry) -> CaseFile {
  CaseFile { ..self, requests: @requests + [request] }
}

// Moves the request to `licensed`, with these terms.
pub fn CaseFile.signing(self, license: Entry) -> CaseFile {
  requests = @requests.filter(request => not request.is_named_like(license))
  CaseFile { ..self, licensed: @licensed + [license], requests }
}

// Marks these theaters' entries as our choice, and keeps the terms that they have in this case.
pub fn CaseFile.choosing(self, theaters: [Entry]) -> CaseFile {
  var case = copy self
  for listed in @licensed + @requests {
    if theaters.any(theater => theater.is_named_like(listed)) {
      case = case.changing(listed.set(`"our_choice": true`))
    }
  }

  case
}
