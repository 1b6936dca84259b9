// Builds a Restore from the rows of the input files, and refuses rows that contradict each other.
import csv
import unicode
import ./library { Layout }
import ./motion { ByteCount, Extent }
import ./restore { CustomerId, FileCopy, FileId, Health, Priority, Restore, TapeId }

pub type Name = Text where not it.is_blank(), "can't be blank"
pub type FileNumber = Int where it >= 0

pub data CustomerRow { customer: Name, priority: Priority }
pub data RequestRow { customer: Name, file: Name }

pub data CatalogRow {
  file: Name,
  tape: Name,
  number: FileNumber,
  offset: ByteCount,
  size: ByteCount,
  health: Health,
}

pub CustomerRow is csv.Csv
pub RequestRow is csv.Csv
pub CatalogRow is csv.Csv

pub table Conflict  | message: Str {
  repeated_customer | "this customer is listed twice"
  unknown_customer  | "this customer isn't in the customers file"
  past_end_of_tape  | "this copy runs past the end of the tape"
  respelled_tape    | "this tape's label differs from an earlier one only in case, spaces or encoding"
  repeated_number   | "this tape already has a file with this number"
  too_many_bytes    | "the sizes add up to 2^63 bytes or more"
}

// Add the customers first, then the requests, and then the catalog.
pub type Intake {
  layout: Layout,
  restore: Restore = Restore.new(),
  customer_ids: Map<Text, CustomerId> = Map(),
  file_ids: Map<Text, FileId> = Map(),
  tape_ids: Map<Text, TapeId> = Map(),
  requests: Set<(CustomerId, FileId)> = Set(),
  numbers: Set<(TapeId, FileNumber)> = Set(),
  total_bytes: Int = 0,
}

pub fn Intake.new(layout: Layout) -> Intake { Intake { layout } }

pub fn Intake.add_customer(edit self, row: CustomerRow) {
  if @customer_ids.has(row.customer) { fail Conflict.repeated_customer }
  @customer_ids[row.customer] = @restore.add_customer(row.customer, row.priority)
}

pub fn Intake.add_request(edit self, row: RequestRow) {
  customer_id = @customer_ids.get(row.customer) else fail Conflict.unknown_customer
  place = @requests.size
  if @file_ids.get(row.file) is some(file_id) {
    if @requests.add((customer_id, file_id)) { @restore.add_request(customer_id, file_id, place) }
  } else {
    file_id = @restore.add_file(customer_id, row.file, place)
    @file_ids[row.file] = file_id
    @requests.add((customer_id, file_id))
  }
}

// Only the copies of requested files are kept, so the catalog may be larger than memory.
pub fn Intake.add_copy(edit self, row: CatalogRow) {
  end = row.offset.checked_add(row.size) else fail Conflict.past_end_of_tape
  if end.ceil_div(@layout.wrap_bytes) > @layout.wraps { fail Conflict.past_end_of_tape }
  file_id = @file_ids.get(row.file) else return

  tape = @tape_id(row.tape)
  if not @numbers.add((tape, row.number)) { fail Conflict.repeated_number }

  // While this sum fits, so does any sum of read times.
  @total_bytes = @total_bytes.checked_add(row.size) else fail Conflict.too_many_bytes
  extent = Extent { offset: row.offset, size: row.size }
  source = FileCopy { tape, number: row.number, extent, health: row.health, row: @numbers.size }
  @restore.add_copy(file_id, source)
}

// If one cartridge were known by two spellings, it could be planned into two drives at once.
fn Intake.tape_id(edit self, label: Str) -> TapeId {
  id = @tape_ids.get_or_insert_by(spelling_key(label), () => @restore.add_tape(label))
  if @restore.tapes[id] != label { fail Conflict.respelled_tape }
  id
}

// Invisible characters go first, since one could shield a space or part a letter from its accent.
fn spelling_key(label: Str) -> Text {
  unicode.name_key(unicode.split_where(label, unicode.is_default_ignorable).join(""))
}

pub fn Intake.finish(take self) -> Restore { @restore }
