// Works out which sources, notes and pictures are shared with the living, and so may describe them.
//
// It takes two searches, since a marked note, source or picture reaches less far than a withheld
// person does. Both follow pointers. Only the one that starts from people and families also goes
// from a picture to its other copies, so that a mark on one copy removes only that copy.
import ./extract { Unwanted }
import ./gedcom { Record, RecordId }
import ./pictures { File, files_in, has_picture }

// What may be shared. A file stands for every picture that has that text.
type Item = record(RecordId) | file(List<u8>)

// For each item, the others that are shared if it is, apart from those that a record points to.
type Ties = Map<Item, List<Item>>

pub type Shared { through_pointers: Set<Item>, through_pictures: Set<Item> }

// `withheld` has an item for each record, whether it's in the branch or not.
pub fn Shared.new(records: [Record], withheld: [Bool]) -> Shared {
  claim every id, record in records {
    every line in record.lines {
      if withheld[id]
          and line.payload is :pointer(target)
          and records.get(target)?.kind is some(:source | :attachment) {
        result.has_record(target)
      }
    }
  }

  claim every id, record in records {
    if record.kind is :person | :family and withheld[id] {
      every text: List<u8> {
        if has_picture(records, id, text) { result.has_file(text) }
      }
    }
  }

  Shared {
    through_pointers: search_pointers(records, withheld),
    through_pictures: search_pictures(records, withheld),
  }
}

pub fn Shared.has_record(self, id: RecordId) -> Bool {
  @through_pointers.has(:record(id)) or @through_pictures.has(:record(id))
}

pub fn Shared.has_file(self, text: List<u8>) -> Bool { @through_pictures.has(:file(text)) }

// Returns the OBJE line of each picture that has a shared file.
pub fn Shared.picture_lines(self, records: [Record]) -> Unwanted {
  claim every id, record in records {
    every file in files_in(record) {
      if @has_file(file.text) {
        result.get(id) is some(positions) and positions.has(file.picture)
      }
    }
  }

  var lines = Unwanted()
  if @through_pictures.is_empty() { return lines }
  for id, record in records {
    files = files_in(record).filter(file => @has_file(file.text))
    if not files.is_empty() { lines[id] = files.map(file => file.picture) }
  }

  lines
}

// Starts from every withheld record, of any kind, and follows only pointers.
fn search_pointers(records: [Record], withheld: [Bool]) -> Set<Item> {
  shared_with(withheld, records, Ties())
}

// Starts from just the withheld people and families, and follows pictures' files too.
fn search_pictures(records: [Record], withheld: [Bool]) -> Set<Item> {
  ties = ties_in(records)

  // With no files to follow, this would find nothing that the other search doesn't.
  if ties.is_empty() { return Set() }
  starts =
    List.filled_by(records.size, id => records[id].kind is :person | :family and withheld[id])
  shared_with(starts, records, ties)
}

// Returns the sources, attachments and files that point to one of the `starts`, or that one leads
// to. `starts` has an item for each record.
fn shared_with(starts: [Bool], records: [Record], ties: Ties) -> Set<Item> {
  claim every id, _ in records {
    if starts[id] { is_followed(:record(id), records, ties, result, []) }
  }

  claim every item in result { is_followed(item, records, ties, result, []) }

  var shared = Set<Item>(), pending = List<Item>()
  for id, record in records {
    invariant id <= starts.size
    invariant every done in 0..id {
      if starts[done] { is_followed(:record(done), records, ties, shared, pending) }
    }

    if starts[id] { pending.append(reached_from(:record(id), records, ties)) }
    if record.targets().any(target => starts[target]) { pending.push(:record(id)) }
  }

  while pending.pop() is some(item) {
    invariant every id, _ in records {
      if starts[id] { is_followed(:record(id), records, ties, shared, pending) }
    }

    invariant every done in shared { is_followed(done, records, ties, shared, pending) }

    if item is :record(id) and records[id].kind is not :source | :attachment { continue }
    if shared.add(item) { pending.append(reached_from(item, records, ties)) }
  }

  shared
}

fn reached_from(item: Item, records: [Record], ties: Ties) -> List<Item> {
  claim is_followed(item, records, ties, Set(), result)

  var items = copy (ties.get(item) else [])
  if item is :record(id) {
    items.append(records[id].targets().map(target => :record(target)))
  }

  items
}

// The sources and attachments that a record points to, and its files, are shared or are pending.
spec fn is_followed(
  item: Item,
  records: [Record],
  ties: Ties,
  shared: Set<Item>,
  pending: [Item],
) -> Bool {
  :record(id) = item else return true
  record = records.get(id) else return true
  (every line in record.lines {
    if line.payload is :pointer(target)
        and records.get(target)?.kind is some(:source | :attachment) {
      shared.has(:record(target)) or pending.has(:record(target))
    }
  })
    and every next in ties.get(item) else [] {
      if next is :file(_) { shared.has(next) or pending.has(next) }
    }
}

fn ties_in(records: [Record]) -> Ties {
  claim every id, record in records {
    every file in files_in(record) {
      result.get(:record(id)) is some(items) and items.has(:file(file.text))
    }
  }

  var ties = Ties()
  for id, record in records {
    files = files_in(record)
    if files.is_empty() { continue }
    ties[:record(id)] = files.map(file => :file(file.text))
    for (text, item) in ties_from_files(record, files) {
      ties.get_or_insert(:file(text), []).push(item)
    }
  }

  ties
}

// A picture's first file is tied both ways to its others. It also leads to what the picture's lines
// point to, and to any picture that's written out under it.
fn ties_from_files(record: Record, files: [File]) -> List<(List<u8>, Item)> {
  var first_files = Map<Size, List<u8>>(), ties = List<(List<u8>, Item)>()
  for file in files {
    first = first_files.get_or_insert(file.picture, file.text)
    if first != file.text {
      ties.extend([(first, :file(file.text)), (file.text, :file(first))])
    }
  }

  var pictures = List<Size?>()  // the innermost picture with a file that each line is part of
  for at, line in record.lines {
    outer = if at == 0 { none } else { pictures[line.parent] }
    pictures.push(if first_files.has(at) { at } else { outer })
    if pictures[at] is some(picture) and line.payload is :pointer(target) {
      ties.push((first_files[picture], :record(target)))
    }

    if outer is some(picture) and first_files.get(at) is some(inner) {
      ties.push((first_files[picture], :file(inner)))
    }
  }

  ties
}
