// Generated trees, and a plain model of the exact file that cutting one should give. It's written
// from README.md and NOTES.md, and calls none of the program.
import ./samples { file_of, submitter }

// Records are numbered in the file's order: the people, the families, a source and a note.
type Person = Int where 0 <= it < 6
type Family = Int where 6 <= it < 10
const source = 10
const note = 11
const record_count = 12

table Life | lines: Str                | is_shown: Bool {
  died     | "1 DEAT Y"                | true
  buried   | "1 BURI|2 DATE 2020"      | true
  young    | "1 BIRT|2 DATE 2010"      | false
  undated  | "1 SEX F"                 | false
  alive    | "1 DEAT Y|1 NO DEAT"      | false
  marked   | "1 DEAT Y|1 RESN privacy" | false
}

type IdStyle = numbered | name_like | like_a_new_id
type StatedBy = both | person | family
type Shift = Int where 0 <= it < record_count
type Limit = Int where 0 <= it <= 4

data Link { person: Person, family: Family, is_child: Bool, stated_by: StatedBy }
data Mark { link: u8, is_in_person: Bool }  // a private mark on one side of a link
data Details { life: Life, cites_source: Bool, cites_note: Bool }

pub type BranchModel {
  people: [Details; 6],
  has_lineage: Bool,  // whether each of persons 0 to 3 is a parent of the next
  more_links: List<Link>,
  marks: [Mark?; 2],
  // whether each link's line is followed by an event that points there too
  has_event_pointers: Bool,
  id_styles: [IdStyle; record_count],
  shift: Shift,  // decides which record may be X1
}

table Way     | option: Str {
  ancestors   | "-a"
  descendants | "-d"
  relatives   | "-r"
}

data Start { person: Person, way: Way }

pub type Request { first: Start, others: [Start?; 2], except: [Person?; 2], generations: Limit? }

fn Request.starts(self) -> List<Start> { [@first] + @others.filter_map(start => start) }

// Giving a start to -x is refused, which has its own test.
fn Request.left_out(self) -> List<Person> {
  @except
    .filter_map(person => person)
    .filter(person => @starts().all(start => start.person != person))
}

// Links that are drawn freely seldom go deep, so they may be added to a line of descent.
fn BranchModel.links(self) -> List<Link> {
  var links = copy @more_links
  if not @has_lineage { return links }
  for n in 0..4 {
    links.push(Link { person: n, family: n + 6, is_child: false, stated_by: :both })
    links.push(Link { person: n + 1, family: n + 6, is_child: true, stated_by: :both })
  }

  links
}

// Returns true if this record states its link to the other one, and marks it as private.
fn BranchModel.marks_link(self, n: Int, other: Int) -> Bool {
  links = @links()
  @marks.filter_map(mark => mark).any(mark => {
    if links.is_empty() { return false }
    link = links[Int(mark.link) % links.size]
    if mark.is_in_person {
      link.person == n and link.family == other and link.stated_by != :family
    } else {
      link.family == n and link.person == other and link.stated_by != :person
    }
  })
}

fn BranchModel.is_marked_link(self, a: Int, b: Int) -> Bool {
  @marks_link(a, b) or @marks_link(b, a)
}

fn BranchModel.id(self, n: Int) -> Text {
  match @id_styles[n] {
    :numbered => "R{n}"
    :name_like => "AnnLee{n}"
    :like_a_new_id => "X{(n + @shift) % record_count + 1}"
  }
}

// Returns the tag and the target of each family link in a record.
fn BranchModel.links_in(self, n: Int) -> List<(Text, Int)> {
  var found = List<(Text, Int)>()
  for link in @links() {
    if link.person == n and link.stated_by != :family {
      found.push((if link.is_child { "FAMC" } else { "FAMS" }, link.family))
    }

    if link.family == n and link.stated_by != :person {
      found.push((if link.is_child { "CHIL" } else { "WIFE" }, link.person))
    }
  }

  found
}

table tag_of(n: Int) -> Str {
  0..=5 => "INDI"
  6..=9 => "FAM"
  10    => "SOUR"
  else  => "NOTE"
}

// Returns what follows a record's tag, up to its pointers.
fn BranchModel.details(self, n: Int) -> Text {
  match tag_of(n) {
    "INDI" => "|1 NAME Ann {n}|{@people[n].life.lines}"
    "FAM" => "|1 MARR|2 PLAC Chapel {n}"
    "SOUR" => " Tim born|1 CONT at Leeds|1 TITL Bible|1 TEXT Tim"
    else => "  two |1 CONC  spaces|1 CONT"
  }
}

fn BranchModel.cites(self, n: Int, target: Int) -> Bool {
  n < 6 and if target == source { @people[n].cites_source } else { @people[n].cites_note }
}

pub fn BranchModel.input(self) -> Text {
  var lines = List<Text>()
  for n in 0..record_count {
    lines.push("0 @{@id(n)}@ {tag_of(n)}{@details(n)}")
    for (tag, target) in @links_in(n) {
      lines.push("1 {tag} @{@id(target)}@|2 NOTE On the link")
      if @marks_link(n, target) { lines.push("2 RESN confidential") }
      if @has_event_pointers { lines.push("1 EVEN|2 {tag} @{@id(target)}@") }
    }

    for target in [source, note] {
      if @cites(n, target) { lines.push("1 {tag_of(target)} @{@id(target)}@") }
    }
  }

  file_of(lines.join("|"))
}

pub fn BranchModel.options(self, request: Request) -> Text {
  var options = request.starts().map(start => "{start.way.option} {@id(start.person)}")
  for at, person in request.left_out() { options.insert(at * 2, "-x {@id(person)}") }
  if request.generations is some(limit) { options.push("-g {limit}") }
  options.join(" ")
}

fn BranchModel.open_links(self, request: Request) -> List<Link> {
  @links().filter(
    link => not @is_marked_link(link.person, link.family)
      and not request.left_out().has(link.person)
  )
}

fn BranchModel.branch(self, start: Start, request: Request) -> Set<Int> {
  links = @open_links(request)
  first = walk(links, start.person, start.way != :descendants, request.generations else 6)
  if start.way != :relatives { return first }

  var members = copy first
  for person in 0..6 {
    is_child = links.any(link => link.person == person and link.is_child and first.has(link.family))
    if first.has(person) or is_child { members.add_all(walk(links, person, false, 6)) }
  }

  members
}

// Takes one more step from everyone who has been reached, once for each generation.
fn walk(links: [Link], start: Int, goes_up: Bool, generations: Int) -> Set<Int> {
  var line = Set<Int>.of([start]), members = Set<Int>.of([start])
  for _ in 0..generations {
    ways_in = links.filter(link => line.has(link.person) and link.is_child == goes_up)
    for link in links {
      if not ways_in.any(way => way.family == link.family) { continue }
      is_next_generation = link.is_child != goes_up
      members.add(link.family)
      if is_next_generation { line.add(link.person) }
      if is_next_generation or not link.is_child { members.add(link.person) }
    }
  }

  members
}

// A burial in 2020 isn't believed of someone whose parent was born in 2010.
fn BranchModel.is_shown(self, person: Int) -> Bool {
  links = @links()
  families = links.filter(link => link.person == person and link.is_child).map(link => link.family)
  has_young_parent = links.any(
    link => families.has(link.family) and not link.is_child and @people[link.person].life == :young
  )
  @people[person].life.is_shown and not (@people[person].life == :buried and has_young_parent)
}

// No date here is early enough to rule out a living partner who has no record.
fn BranchModel.is_whole(self, n: Int) -> Bool {
  match tag_of(n) {
    "INDI" => @is_shown(n)
    "FAM" => {
      partners = Set.of(
        @links().filter(link => link.family == n and not link.is_child).map(link => link.person)
      )
      partners.size >= 2 and partners.all(person => @is_shown(person))
    }
    else => [0, 1, 2, 3, 4, 5].all(person => @is_shown(person) or not @cites(person, n))
  }
}

fn BranchModel.records_sent(self, request: Request) -> List<Int> {
  var sent = Set<Int>()
  for start in request.starts() { sent.add_all(@branch(start, request)) }
  if sent.any(n => @cites(n, source) and @is_whole(n)) { sent.add(source) }
  if sent.any(n => @cites(n, note)) and @is_whole(note) { sent.add(note) }
  sent.keys().sorted()
}

// Returns the lines of the full list that are about the people who are sent.
pub fn BranchModel.listing(self, request: Request, full_list: Str) -> Text {
  lines = full_list.lines()
  @records_sent(request).filter(n => tag_of(n) == "INDI").map(n => "{lines[n]}\n").join("")
}

pub fn BranchModel.output(self, request: Request) -> Text {
  sent = @records_sent(request)
  var ids = List.filled_by(record_count, n => @id(n))
  free = List.filled_by(record_count + 1, n => "X{n + 1}").filter(id => not ids.has(id))
  renamed = sent.filter(n => n < source and not @is_whole(n) and @id_styles[n] == :name_like)
  for at, n in renamed { ids[n] = free[at + 1] }

  var lines: List<Text> = [submitter(free[0])]
  for n in sent {
    lines.push("0 @{ids[n]}@ {tag_of(n)}{if @is_whole(n) { @details(n) } else { "" }}")
    if n == source and not @is_whole(n) { lines.push("1 TITL Bible") }
    for (tag, target) in @links_in(n) {
      is_linked = sent.has(target) and not @is_marked_link(n, target)
      has_details = is_linked and @is_whole(n) and @is_whole(target)
      if is_linked { lines.push("1 {tag} @{ids[target]}@") }
      if has_details { lines.push("2 NOTE On the link") }
      if @has_event_pointers and @is_whole(n) { lines.push("1 EVEN") }
      if @has_event_pointers and has_details { lines.push("2 {tag} @{ids[target]}@") }
    }

    for target in [source, note] {
      if @cites(n, target) and @is_whole(n) and sent.has(target) {
        lines.push("1 {tag_of(target)} @{ids[target]}@")
      }
    }
  }

  file_of(lines.join("|"))
}
