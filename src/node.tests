import ./helpers { jan, new_standup, standup_name }
import ./series { Revision }

fn ann_with_standup() -> Node {
  var ann = Node("ann")
  ann.make(:create(new_standup))
  ann
}

fn Node.pull(edit self, edit other: Node) {
  if other.receive(@ask()) is some(answer) { expect @receive(answer) is none }
}

test "concurrent edits merge, and then there's nothing more to send" {
  var ann = ann_with_standup(), bob = Node("bob")
  bob.pull(edit ann)
  ann.make(:occurrence(standup_name, jan(11), :cancel))
  bob.make(:revise(standup_name, Revision { minute: 600 }))
  ann.pull(edit bob)
  bob.pull(edit ann)

  agenda = ann.calendar.agenda(jan(11), jan(11))
  expect agenda == bob.calendar.agenda(jan(11), jan(11))
  expect agenda[0].occurrence.slot.minute == 600
  expect agenda[0].occurrence.exception?.effect == :canceled
  expect ann.receive(bob.ask()) is none and bob.receive(ann.ask()) is none
}

test "an answer has just the missing edits, whoever made them" {
  var ann = ann_with_standup(), bob = Node("bob"), cat = Node("cat")
  bob.pull(edit ann)
  bob.make(:occurrence(standup_name, jan(4), :cancel))
  cat.pull(edit bob)
  ann.make(:occurrence(standup_name, jan(11), :cancel))
  ann.pull(edit cat)
  expect ann.log.size == 3 and ann.receive(cat.ask()) == :edits([ann.log[1]])
}

test "an edit that comes twice, or before one that it follows, is ignored" {
  var ann = ann_with_standup(), bob = Node("bob"), cat = Node("cat")
  bob.pull(edit ann)
  bob.make(:occurrence(standup_name, jan(11), :cancel))
  _ = cat.receive(:edits([bob.log[1]]))
  expect cat.log.is_empty()

  _ = cat.receive(:edits(bob.log + bob.log))
  expect cat.log == bob.log
}

test "a refused change isn't saved" {
  var ann = ann_with_standup()
  expect ann.make(:occurrence(standup_name, jan(12), :cancel)) fails :no_occurrence
  expect ann.log.size == 1
}

test "a device that recovers is as it was, and doesn't reuse an edit's number" {
  var ann = ann_with_standup()
  ann.make(:occurrence(standup_name, jan(11), :cancel))
  var again = Node.recover("ann", ann.log)
  expect again == ann

  again.make(:occurrence(standup_name, jan(11), :restore))
  expect again.log[2].origin.id().number == 2
}
