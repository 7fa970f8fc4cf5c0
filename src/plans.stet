// A story's plan: its files, and the terms on which each title may show them.
import json { Json }
import time
import ./names { Name }

pub data Plan is Json {
  story: Name,
  files: List<Name>,  // These are public for as long as the story is.
  pictures: Map<Name, License> = Map(),
  titles: Map<Name, Terms>,
  head_start: HeadStart? = none,
}
  where not files.is_empty(), "a story needs at least one file",
    not titles.is_empty(), "a story needs at least one title",
    Set.of(files).size == files.size, "a file is listed twice",
    files.all(file => not pictures.has(file)), "a picture can't also be among the files",
    pictures.all((picture, license) => license.stand_in != picture),
    "a picture can't be its own stand-in",
    if head_start is some(lead) { titles.has(lead.title) }, "the head start's title isn't listed"

// Here and in a License, a period includes its start and not its end.
pub data Terms { embargo: Moment, expires: Moment? = none }
  where if expires is some(end) { embargo < end }, "a story has to expire after its embargo"

pub data License {
  from: Moment,
  until: Moment,
  stand_in: Name? = none,  // the file that's shown under the picture's name at other times
} where from < until, "a license has to end after it begins"

pub data HeadStart { title: Name, length: time.NanoDuration }
  where length.duration() > 0s, "a head start has to be longer than 0s"

// Each name in a story's public folder, with its source: the submitted file whose bytes it holds.
// The two differ just for a stand-in.
pub type Contents = Map<Name, Name>

// An unknown field is refused, since a misspelled "expires" would leave a story up for good.
pub fn parse(source: [u8]) -> Plan { json.decode_strict<Plan>(source) }

// A picture may be missing from a whole story, since its license decides that.
pub fn Plan.is_whole(self, shown: Contents) -> Bool { @files.all(file => shown.has(file)) }

pub fn Plan.all_files(self) -> List<Name> { @files + @pictures.keys() }

// Returns each file that has to be in the story's folder, once.
pub fn Plan.sources(self) -> List<Name> {
  Set.of(@all_files() + @pictures.filter_map((_, license) => license.stand_in)).keys()
}

pub fn Plan.stand_in_for(self, file: Name) -> Name? { @pictures.get(file)?.stand_in }

// Returns true for a picture outside its license, which may not be shown under any name.
pub fn Plan.is_unlicensed(self, file: Name, now: Moment) -> Bool {
  @pictures.get(file) is some(license) and not (license.from <= now < license.until)
}

// Says whether a public file has to come down for want of a license. If its source isn't known,
// it could be the file itself or its stand-in.
pub fn Plan.bars(self, file: Name, source: Name?, now: Moment) -> Bool {
  if source is some(known) { return @is_unlicensed(known, now) }
  @is_unlicensed(file, now)
    or (@stand_in_for(file) is some(stand_in) and @is_unlicensed(stand_in, now))
}

pub fn Plan.is_past_embargo(self, title: Name, now: Moment) -> Bool {
  @titles.get(title) is some(terms) and terms.embargo <= now
}

// Returns a title that the other plan names and this one doesn't.
pub fn Plan.first_missing(self, other: Plan) -> Name? {
  claim (result is none) == every title, _ in other.titles { @titles.has(title) }

  for title, _ in other.titles {
    if not @titles.has(title) { return title }
  }

  none
}
