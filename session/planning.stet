// Puts the planner's steps and obstacles in terms of tables, keys and fields.

part of session

// A record, its name for people to read, and its field that's in the way.
pub data Member { record: Record, name: Text, field: Text }

// Two records that would agree in every field of a unique set, and their names for people to read.
pub data Clash { records: (Record, Record), names: (Text, Text), fields: List<Text> }

// Why the session can't be written as it stands. A dangling reference comes with its target's name.
// One that meant a replacement has to be set again, since a revert has called that off. In a loop,
// each member refers to the next, and the last to the first. If there's no order, the members'
// references and unique fields keep each other waiting, and keep any named records from being
// replaced.
pub type Refusal =
  | empty_reference(Member)
  | dangling_reference(Member, Text)
  | meant_replacement(Member)
  | new_loop(List<Member>)
  | deleted_loop(List<Member>)
  | no_order(List<Member>, List<Text>)
  | clash(Clash)

pub Refusal is Shown {
  fn text(self) -> Text {
    match self {
      :empty_reference(member) => "{member.name} requires a value for {member.field}"
      :dangling_reference(member, target) => "{member.name} refers by {member.field} to {target}, which is deleted or isn't in the session"
      :meant_replacement(member) => "{member.name} can't be saved: its {member.field} meant a replacement and has to be set again"
      :new_loop(members) => "new records require each other in a loop: {loop_text(members)}"
      :deleted_loop(members) => "deleted records require each other in a loop: {loop_text(members)}"
      :no_order(members, replaced) => {
        fields = members.map(member => "{member.name} ({member.field})").join(", ")
        if replaced.is_empty() {
          return "unique fields leave no order for the writes: {fields}"
        }

        "required references leave no order in which to replace {replaced.join(" and ")}: {fields}"
      }
      :clash(clash) =>
        "{clash.names.0} and {clash.names.1} would have the same {clash.fields.join(" and ")}"
    }
  }
}

fn loop_text(members: [Member]) -> Text {
  hops = members.map(member => "{member.name} ({member.field})")
  (hops + members.first_items(1).map(member => member.name)).join(" -> ")
}

// Returns the writes that `save` would hand out now, in order, and changes nothing.
pub fn Session.plan(self) -> List<Write<Planned>> fails Refusal {
  claim if succeeds { @steps() returns _ }
  claim if @steps() returns steps {
    succeeds
      and result.size == steps.size
      and every at, write in result { @carries_out(steps[at], write) }
  }

  @steps().map(step => @write_for(step))
}

fn Session.steps(self) -> List<Step> fails Refusal {
  claim if succeeds {
    every entry in @entries {
      if entry.wanted is some(image) { refers_to_wanted(@entries, image) }
    }
  }

  // The planner's promises hold of this session's own records.
  spec before = @entries.map(entry => entry.stored.map(image => image.links))
  spec after = @entries.map(entry => entry.wanted.map(image => image.links))
  claim if succeeds {
    planner.is_safe(before, result) and planner.replay(before, result) == after
  }

  spec edited = @entries.map(entry => entry.has_new_values())
  claim if succeeds {
    every step in result { planner.is_called_for(step, before, after, edited) }
  }

  spec keys = @entries.map(entry => entry.first)
  claim if succeeds { planner.keeps_keys_unique(before, keys, result) }
  claim if succeeds { planner.clears_stages(after, result) }
  claim if succeeds and @uniques() returns sets {
    sets.holdings.is_empty() or planner.keeps_sets_unique(before, after, sets, result)
  }

  claim if succeeds and @uniques() returns sets {
    sets.ends_without_clash()
      and if planner.replaces_nothing(before, after, keys) and not sets.hands_over() {
        planner.is_phased(result)
      }
  }

  claim if succeeds {
    every hops: List<Hop> { not planner.is_loop_in(after, before, hops) }
  }

  claim if fails :empty_reference(_)
      or fails :dangling_reference(_, _)
      or fails :meant_replacement(_) {
    not planner.is_sound(after)
  }

  claim if fails :new_loop(members) {
    any hops: List<Hop> {
      planner.is_loop_in(after, before, hops) and @names_hops(members, hops)
    }
  }

  claim if fails :deleted_loop(members) {
    any hops: List<Hop> {
      planner.is_loop_in(before, after, hops) and @names_hops(members, hops)
    }
  }

  claim if fails :no_order(members, _) and not @schema.has_sets() {
    not planner.replaces_nothing(before, after, keys) and any needs: List<Need> {
      planner.is_deadlock(before, after, keys, needs)
        and @names_hops(members, needs.filter_map(need => need.hop()))
    }
  }

  claim if fails :no_order(_, _) and @uniques() returns sets {
    sets.hands_over() or not planner.replaces_nothing(before, after, keys)
  }

  claim if fails :clash(clash) and @uniques() returns sets {
    any first: Seat {
      any second: Seat {
        sets.is_clash(first, second) and @names_clash(clash, first, second)
      }
    }
  }

  // The records that are written are just those with a pending change, and each has a step that
  // completes it.
  claim if succeeds {
    every step in result {
      step.record < @entries.size and @entries[step.record].is_pending()
    }
  }

  claim if succeeds {
    every index, entry in @entries {
      if entry.is_pending() {
        any step in result { planner.completes(step, index, after[index]) }
      }
    }
  }

  // A write never needs the key of a record that isn't there yet.
  claim if succeeds {
    every at, step in result {
      is_in_turn(@entries, result[..at], step)
        and (step.before is not none or step.after is not none)
    }
  }

  stored = @entries.map(entry => entry.stored.map(image => copy image.links))
  wanted = @entries.map(entry => entry.wanted.map(image => copy image.links))
  has_new_values = @entries.map(entry => entry.has_new_values())
  firsts = @entries.map(entry => entry.first)
  planner.plan(stored, wanted, has_new_values, firsts, @uniques()) catch obstacle {
    fail match obstacle {
      :broken_link(hop) => @refusal_of_link(hop)
      :new_loop(hops) => Refusal.new_loop(hops.map(hop => @member(hop)))
      :deleted_loop(hops) => Refusal.deleted_loop(hops.map(hop => @member(hop)))
      :no_order(needs) => @refusal_of_needs(needs)
      :no_spare(index, column) =>
        Refusal.no_order([@member_at(index, @columns(@entries[index].table)[column])], [])
      :clash(first, second) => Refusal.clash(@clash(first, second))
    }
  }
}

fn Session.refusal_of_link(self, hop: Hop) -> Refusal {
  member = @member(hop)
  target = @target(member.record, member.field) else return :empty_reference(member)
  if @is_called_off(target.index) { return :meant_replacement(member) }
  :dangling_reference(member, @name(target))
}

fn Session.refusal_of_needs(self, needs: [Need]) -> Refusal {
  claim result is :no_order(members, _)
    and if not @schema.has_sets() { @names_hops(members, needs.filter_map(need => need.hop())) }

  var places = List<(Size, Str)>(), replaced = List<Text>()
  for at, need in needs {
    invariant @schema.has_sets()
      or @are_places_of(places, needs[..at].filter_map(each => each.hop()))

    match need.gift {
      :target(hop) | :unlink(hop) =>
        places.push((hop.record, @table_of(hop.record).references[hop.slot].field))
      :values(set) => {
        for index in [need.waiter, need.giver] {
          for field in @table_of(index).unique[set] { places.push((index, field)) }
        }
      }
      :key => replaced.push(@name(Record { index: need.waiter }))
    }
  }

  // Only a loop that the schedule found can come to a field twice, and that takes a unique set.
  if @schema.has_sets() { places = Set.of(places).keys() }
  :no_order(places.map(((index, field)) => @member_at(index, field)), replaced)
}

fn Session.clash(self, first: Seat, second: Seat) -> Clash {
  records = (Record { index: first.record }, Record { index: second.record })
  names = (@name(records.0), @name(records.1))
  Clash { records, names, fields: @table_of(first.record).unique[first.set] }
}

fn Session.member(self, hop: Hop) -> Member {
  @member_at(hop.record, @table_of(hop.record).references[hop.slot].field)
}

fn Session.member_at(self, index: Size, field: Str) -> Member {
  record = Record { index }
  Member { record, name: @name(record), field }
}

fn Session.write_for(self, step: Step) -> Write<Planned> {
  claim @carries_out(step, result)
  claim if @can_write(step) { awaits_no_key(result) }

  record = Record { index: step.record }
  table = @table_of(step.record)
  after = step.after
    else return :delete(Delete { record, table: table.name, key: @key_fields(step.record) })

  var fields = @values_to_write(step)
  spec values = fields
  for slot, reference in table.references {
    invariant identical(fields, values + @changed_links(step, slot))
    invariant if @can_write(step) { are_known(fields) }

    is_same = step.before is some(before) and before[slot].target == after[slot].target
    if is_same or table.key_position(reference.field) is not none { continue }
    planned = after[slot].target.map(target => @planned_value(:key_of(target))) else :known(:null)
    fields.push((reference.field, planned))
  }

  prove identical(fields[..values.size], values)
  prove @are_changes(step, fields)
  if step.before is not none {
    return :update(Update { record, table: table.name, key: @key_fields(step.record), fields })
  }

  if @entries[step.record].key is none and table.key is :generated(field) {
    return :insert(Insert { record, table: table.name, fields, generated_key: field })
  }

  var keyed = @key_fields(step.record)
  spec key = keyed
  spec changes = fields
  keyed.append(fields)
  prove identical(keyed[..key.size], key) and identical(keyed[key.size..], changes)
  :insert(Insert { record, table: table.name, fields: keyed, generated_key: none })
}

fn Session.key_fields(self, index: Size) -> List<(Text, Planned)> {
  proved require index < @entries.size
  claim @is_whole_key(index, result)

  match @table_of(index).key {
    :generated(name) => [(name, @planned_value(:key_of(index)))]
    :supplied(names) => {
      key = @entries[index].key else panic("only a generated key can be missing")
      List.filled_by(names.size, at => (copy names[at], @planned_value(key[at])))
    }
  }
}

// The plain fields that a step writes. A new record's all go in its insert, so an update that fills
// its references has none. A stored record's go in its last update, apart from those of its sets
// that an early one writes.
fn Session.values_to_write(self, step: Step) -> List<(Text, Planned)> {
  claim @are_changed_values(step, result)

  entry = @entries[step.record]
  if step.left is some(stages) {
    return @schema.plain_unique[entry.table].filter_map(field => {
      @change(step, field, try @value_at(step.record, stages, field))
    })
  }

  wanted = entry.wanted else return []
  is_due = if entry.stored is none { step.before is none } else { step.after == wanted.links }
  if not is_due { return [] }
  wanted.values.filter_map((field, value) => @change(step, field, value))
}

// A field and its value, unless the step finds that there already.
fn Session.change(self, step: Step, field: Str, value: Value) -> (Text, Planned)? {
  claim (result is none) == identical(@staged_value(step.record, step.found, field), value)
  claim if result is some((name, planned)) {
    name == field and identical(planned, Planned.known(value))
  }

  is_same = @value_at(step.record, step.found, field) is some(held) and held.is_same_as(value)
  if is_same { none } else { (field, Planned.known(value)) }
}

// What a record's row has in a plain field, when the plain fields of its sets are at these stages.
fn Session.value_at(self, index: Size, stages: Stages, field: Str) -> Value? {
  claim identical(result, @staged_value(index, stages, field))

  entry = @entries[index]
  column = if stages.is_empty() { none } else { @schema.plain_unique[entry.table].find(field) }
  match column.map(at => stages[at]) else Stage.stored {
    :same | :stored => (try entry.stored).values.get(field)
    :wanted => (try entry.wanted).values.get(field)
    :parked(:null) => Value.null
    :parked(:spare(number)) => Value.int(number)
    :parked(:unchosen) => panic("a spare number is chosen before its step is made")
  }
}
