test "lines are collected once and in order, and the first wakes the connection" {
  var mailroom = Mailroom()
  link = mailroom.open(:operator, 100)
  mailroom.post(link, "one")
  mailroom.post(link, "two")
  expect mailroom.take_tasks_to_wake() == [:writer(link)]
  expect mailroom.collect(link) == Mail { text: "one\ntwo\n", is_last: false }
  expect mailroom.collect(link) == Mail { text: "", is_last: false }
}

test "a connection that falls too far behind is ended, and never gets lines with a gap" {
  var mailroom = Mailroom()
  link = mailroom.open(:operator, 8)
  for line in ["one", "far too long", "two"] { mailroom.post(link, line) }
  expect mailroom.collect(link) == Mail { text: "one\nbye too slow\n", is_last: true }
}

type Slot = first | second
type Step = post(Slot, line: Text) | end(Slot) | collect(Slot)

test "each connection gets what a plain text would hold" (steps: List<Step>) {
  var mailroom = Mailroom()
  links = Slot.all.map(_ => mailroom.open(:operator, 20))
  var waiting: List<Text> = ["", ""], is_ended = [false, false]
  for step in steps {
    match step {
      :post(slot, line) => {
        at = Int(slot)
        mailroom.post(links[at], line)
        if is_ended[at] { continue }
        is_ended[at] = waiting[at].size + line.size > 20
        waiting[at].add(if is_ended[at] { "bye too slow\n" } else { "{line}\n" })
      }
      :end(slot) => {
        at = Int(slot)
        mailroom.end(links[at], "now")
        if not replace(edit is_ended[at], true) { waiting[at].add("bye now\n") }
      }
      :collect(slot) => {
        at = Int(slot)
        text = replace(edit waiting[at], "")
        expect mailroom.collect(links[at]) == Mail { text, is_last: is_ended[at] }
      }
    }
  }
}
