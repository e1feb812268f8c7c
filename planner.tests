fn needs(target: Size) -> Row { [Link { target, is_required: true }] }
fn likes(target: Size?) -> Row { [Link { target, is_required: false }] }
fn bare() -> Row { Links() }

// Shows each step as what it does, its record, and the targets that it leaves.
fn shown(stored: [Row], wanted: [Row]) -> List<Text> {
  plan(stored, wanted, List.filled(stored.size, false)).map(step => {
    links = step.after else return "delete {step.record}"
    verb = if step.before is none { "insert" } else { "update" }
    "{verb} {step.record} {links.filter_map(link => link.target)}"
  })
}

expect shown([], []) == []
expect shown([none, bare()], [none, bare()]) == []
expect shown([none, none], [needs(1), bare()]) == ["insert 1 []", "insert 0 [1]"]
expect shown([needs(1), bare()], [none, none]) == ["delete 0", "delete 1"]

test "a link moves to its new target before the old one is deleted" {
  expect shown([bare(), needs(0), none], [none, needs(2), bare()])
    == ["insert 2 []", "update 1 [2]", "delete 0"]
}

test "new values are written though the links are the same" {
  expect plan([bare(), bare()], [bare(), bare()], [false, true]).map(step => step.record) == [1]
}

test "an optional link in a loop is filled last, and emptied first" {
  ring = [likes(1), needs(0)]
  expect shown([none, none], ring) == ["insert 0 []", "insert 1 [0]", "update 0 [1]"]
  expect shown(ring, [none, none]) == ["update 0 []", "delete 1", "delete 0"]
}

test "a required loop is refused if it's all new or all deleted" {
  ring = [needs(1), needs(0)]
  expect shown([none, none], ring) fails :new_loop([_, _])
  expect shown(ring, [none, none]) fails :deleted_loop([_, _])
  expect shown([needs(0), none], ring) == ["insert 1 [0]", "update 0 [1]"]
  expect shown(ring, [needs(0), none]) == ["update 0 [0]", "delete 1"]
  expect shown([needs(0)], [none]) == ["delete 0"]
}

test "a link to a missing record is refused, and so is an empty required one" {
  expect shown([bare(), likes(0)], [none, likes(0)]) fails :broken_link(Hop { record: 1, slot: 0 })
  expect shown([none], [[Link { target: none, is_required: true }]]) fails :broken_link(_)
}
