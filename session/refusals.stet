// Says why a session can't be written, by putting the planner's obstacles in terms of records and
// fields.

part of session

// A record, its name for people to read, and its field that's in the way.
pub data Member { record: Record, name: Text, field: Text }

// Two records that would agree in every field of a unique set, and their names for people to read.
pub data Clash { records: (Record, Record), names: (Text, Text), fields: List<Text> }

// Why the session can't be written as it stands. A dangling reference comes with its target's name.
// One that meant a replacement has to be set again, since a revert has called that off. In a loop,
// each member refers to the next, and the last to the first. If there's no order, the members'
// references and unique fields keep each other waiting, and keep any named records from being
// replaced.
pub type Refusal =
  | empty_reference(Member)
  | dangling_reference(Member, Text)
  | meant_replacement(Member)
  | new_loop(List<Member>)
  | deleted_loop(List<Member>)
  | no_order(List<Member>, List<Text>)
  | clash(Clash)

pub Refusal is Shown {
  fn text(self) -> Text {
    match self {
      :empty_reference(member) => "{member.name} requires a value for {member.field}"
      :dangling_reference(member, target) => "{member.name} refers by {member.field} to {target}, which is deleted or isn't in the session"
      :meant_replacement(member) => "{member.name} can't be saved: its {member.field} meant a replacement and has to be set again"
      :new_loop(members) => "new records require each other in a loop: {loop_text(members)}"
      :deleted_loop(members) => "deleted records require each other in a loop: {loop_text(members)}"
      :no_order(members, replaced) => {
        fields = members.map(member => "{member.name} ({member.field})").join(", ")
        if replaced.is_empty() {
          return "unique fields leave no order for the writes: {fields}"
        }

        "required references leave no order in which to replace {replaced.join(" and ")}: {fields}"
      }
      :clash(clash) =>
        "{clash.names.0} and {clash.names.1} would have the same {clash.fields.join(" and ")}"
    }
  }
}

fn loop_text(members: [Member]) -> Text {
  hops = members.map(member => "{member.name} ({member.field})")
  (hops + members.first_items(1).map(member => member.name)).join(" -> ")
}

fn Session.refusal_of(self, obstacle: Obstacle) -> Refusal {
  match obstacle {
    :broken_link(hop) => @refusal_of_link(hop)
    :new_loop(hops) => :new_loop(hops.map(hop => @member(hop)))
    :deleted_loop(hops) => :deleted_loop(hops.map(hop => @member(hop)))
    :no_order(needs) => @refusal_of_needs(needs)
    :no_spare(index, column) =>
      :no_order([@member_at(index, @columns(@entries[index].table)[column])], [])
    :clash(first, second) => :clash(@clash(first, second))
  }
}

fn Session.refusal_of_link(self, hop: Hop) -> Refusal {
  member = @member(hop)
  target = @target(member.record, member.field) else return :empty_reference(member)
  if @is_called_off(target.index) { return :meant_replacement(member) }
  :dangling_reference(member, @name(target))
}

fn Session.refusal_of_needs(self, needs: [Need]) -> Refusal {
  claim result is :no_order(members, _)
    and if not @schema.has_sets() { @names_hops(members, needs.filter_map(need => need.hop())) }

  var places = List<(Size, Str)>(), replaced = List<Text>()
  for at, need in needs {
    invariant @schema.has_sets()
      or @are_places_of(places, needs[..at].filter_map(each => each.hop()))

    match need.gift {
      :target(hop) | :unlink(hop) =>
        places.push((hop.record, @table_of(hop.record).references[hop.slot].field))
      :values(set) => {
        for index in [need.waiter, need.giver] {
          for field in @table_of(index).unique[set] { places.push((index, field)) }
        }
      }
      :key => replaced.push(@name(Record { index: need.waiter }))
    }
  }

  // Only a loop that the schedule found can come to a field twice, and that takes a unique set.
  if @schema.has_sets() { places = Set.of(places).keys() }
  :no_order(places.map(((index, field)) => @member_at(index, field)), replaced)
}

fn Session.clash(self, first: Seat, second: Seat) -> Clash {
  records = (Record { index: first.record }, Record { index: second.record })
  names = (@name(records.0), @name(records.1))
  Clash { records, names, fields: @table_of(first.record).unique[first.set] }
}

fn Session.member(self, hop: Hop) -> Member {
  @member_at(hop.record, @table_of(hop.record).references[hop.slot].field)
}

fn Session.member_at(self, index: Size, field: Str) -> Member {
  record = Record { index }
  Member { record, name: @name(record), field }
}
