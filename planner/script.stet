// Keeps the steps of a save that needs no schedule. Each step goes through `write`, which is proved
// to leave the database sound.

part of planner

// The steps so far, and the database as they leave it in `rows`.
type Script {
  stored: [Row],
  wanted: [Row],
  has_new_values: [Bool],
  keys: [Size],
  rows: List<Row>,
  steps: List<Step> = [],
}

fn Script.write(edit self, record: Size, take after: Row) {
  proved require @is_valid(), record < @rows.size
  proved require can_refer(@rows, after), is_sound(@rows.with_item_at(record, after))
  proved require has_unique_keys(@rows.with_item_at(record, after), @keys)
  proved require @stored[record] != @wanted[record] or after == @wanted[record]
  proved require @rows[record] != after or @has_new_values[record]
  spec step = Step { record, before: (old @rows)[record], after: old after }
  proved require is_called_for(step, @stored, @wanted, @has_new_values)
  proved require not @is_plain() or every earlier in @steps { may_precede(earlier, step) }
  claim @continues(old self) and @rows == (old @rows).with_item_at(record, old after)
  claim @steps == old @steps + [step]

  before = replace(edit @rows[record], after)
  @steps.push(Step { record, before, after })
}

// A link to a record that isn't there yet is left empty, for `update_kept` to fill.
fn Script.insert(edit self, record: Size, links: Links) {
  proved require @is_valid(), record < @rows.size, @wanted[record] == links, @rows[record] is none
  proved require every link in links { not link.is_required or holds(@rows, link) }
  proved require has_unique_keys(@rows, @keys)
  proved require every other, row in @rows { row is none or @keys[other] != @keys[record] }
  proved require not @is_plain()
    or every step in @steps { phase_of(step) == 0 and step.record != record }

  claim @continues(old self) and has_unique_keys(@rows, @keys)
  claim @rows[record] is not none and @rows == (old @rows).with_item_at(record, @rows[record])
  claim @steps == old @steps + [Step { record, before: none, after: @rows[record] }]

  @write(record, emptied(links, target => @rows[target] is none))
}

fn emptied(links: Links, should_empty: fn(Size) -> Bool) -> Links {
  links.map(link => {
    if link.target is some(target) and should_empty(target) {
      Link { ..link, target: none }
    } else {
      link
    }
  })
}

spec fn Script.is_valid(self) -> Bool {
  have_same_slots(@stored, @wanted)
    and @has_new_values.size == @stored.size
    and @keys.size == @stored.size
    and @rows.size == @stored.size
    and is_sound(@stored)
    and is_sound(@wanted)
    and is_sound(@rows)
    and (every record in 0..@rows.size { @is_under_way(record) })
    and @rows == replay(@stored, @steps)
    and is_safe(@stored, @steps)
    and keeps_keys_unique(@stored, @keys, @steps)
    and (not @is_plain() or is_phased(@steps))
    and (every step in @steps { step.found.is_empty() and step.left is none })
    and (every step in @steps { step.before != step.after or @has_new_values[step.record] })
    and every step in @steps { is_called_for(step, @stored, @wanted, @has_new_values) }
}

spec fn Script.is_plain(self) -> Bool { replaces_nothing(@stored, @wanted, @keys) }

// A record is somewhere on the way from how it's stored to how it's wanted.
spec fn Script.is_under_way(self, record: Int) -> Bool {
  if @stored[record] == @wanted[record] { return @rows[record] == @stored[record] }
  links = @rows[record] else return @stored[record] is none or @wanted[record] is none
  is_between(@stored[record], @wanted[record], links)
}

spec fn Script.continues(self, earlier: Script) -> Bool {
  @is_valid()
    and @stored == earlier.stored
    and @wanted == earlier.wanted
    and @has_new_values == earlier.has_new_values
    and @keys == earlier.keys
    and earlier.steps.is_prefix_of(@steps)
}

// No two rows share a key, and nor will they once any more of the wanted records are inserted.
spec fn Script.has_room(self) -> Bool {
  has_unique_keys(@rows, @keys)
    and has_unique_keys(@wanted, @keys)
    and every record in 0..@rows.size {
      every other in 0..@rows.size {
        @rows[other] is none or not replaces(@stored, @wanted, @keys, record, other)
      }
    }
}
