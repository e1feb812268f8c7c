// Describes the records' unique sets to the planner.

part of session

// What a field holds, in a form that compares exactly. A reference holds its target's own entry, so
// it differs between a record and its replacement.
type Cell = exact(KeyPart) | float(u64)

// A number for each table, set and values that have been met.
type Numbering = Map<(Size, Size, List<Cell>), Size>

fn Session.uniques(self) -> Uniques {
  if not @schema.has_sets() { return Uniques {} }
  var numbers = Numbering()
  holdings = @entries.map(entry => {
    table = @schema.tables.value_at(entry.table)
    List.filled_by(table.unique.size, set => Holding {
      stored: entry.number_in(table, set, entry.stored, edit numbers),
      wanted: entry.number_in(table, set, entry.wanted, edit numbers),
    })
  })

  Uniques {
    layouts: List.filled_by(@schema.tables.size, table => @layout(table)),
    tables: @entries.map(entry => entry.table),
    edits: @entries.map(
      entry => @schema.plain_unique[entry.table].map(field => not entry.keeps(field))
    ),
    holdings,
    value_count: numbers.size,
  }
}

fn Session.layout(self, table: Size) -> Layout {
  columns = @columns(table)
  Layout {
    sets: @schema.tables.value_at(table).unique
      .map(set => set.filter_map(field => columns.find(field))),
    spots: columns.map(field => @spot(table, field)),
  }
}

fn Session.columns(self, table: Size) -> List<Text> {
  references = @schema.tables.value_at(table).references
  references.map(reference => copy reference.field) + @schema.plain_unique[table]
}

// Where a field can be parked, if anywhere.
fn Session.spot(self, table: Size, field: Str) -> Spot? {
  declared = @schema.tables.value_at(table)
  if declared.slot_of(field) is some(slot) {
    return if declared.references[slot].is_required { none } else { :null }
  }

  parking = try declared.parking.first_where(each => each.field == field)
  first = parking.first_spare else return :null
  var in_use = Set<Int>()
  for entry in @entries {
    if entry.table != table { continue }
    if whole_number(entry.stored, field) is some(number) and number <= first { in_use.add(number) }
    if whole_number(entry.wanted, field) is some(number) and number <= first { in_use.add(number) }
  }

  :spares(Spares { first, in_use })
}

// The whole number that a field holds. A database takes -1.0 for -1, so a float can be one.
fn whole_number(image: Image?, field: Str) -> Int? {
  match try (try image).values.get(field) {
    :int(number) => number
    :float(number) if number == number.floor() => number.to_int()
    else => none
  }
}

// Whether a record is stored and wanted with the same value in a plain field.
fn Entry.keeps(self, field: Str) -> Bool {
  @stored is some(stored)
    and @wanted is some(wanted)
    and wanted.values.get(field) is some(value)
    and stored.holds(field, value)
}

// The number of an image's values in a set, unless they can't clash.
fn Entry.number_in(self, table: Table, set: Size, image: Image?, edit numbers: Numbering) -> Size? {
  row = try image
  var cells = List<Cell>()
  for field in table.unique[set] { cells.push(try @cell(table, row, field)) }
  next = numbers.size
  numbers.get_or_insert((@table, set, cells), next)
}

// It's none if the field is null or isn't known, or is a key that's yet to be generated.
fn Entry.cell(self, table: Table, image: Image, field: Str) -> Cell? {
  if table.slot_of(field) is some(slot) { return :exact(:key_of(try image.links[slot].target)) }
  if table.key_position(field) is some(position) { return :exact((try @key)[position]) }
  value = try image.values.get(field)
  if value is :float(number) { :float(number.bits()) } else { :exact(try KeyPart.of_value(value)) }
}
