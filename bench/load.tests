import xxh
import ./plan { Tally, fields_per_row, rows_per_copy, small_hash }

fn plain_report(plan: Plan) -> Text {
  var report = "", total = 0
  for row in 0..plan.thousands * rows_per_copy {
    fields: List<Text> = plan.fields.chunk(row % rows_per_copy, fields_per_row).map(field => {
      match field {
        :word(index) => copy plan.words[index]
        :number(step) => {
          total += step
          "{total}"
        }
      }
    })

    report.add("{fields.join(",")}\n")
  }

  report
}

test "the report, its copies, its fields and its escaped start match plain Texts" {
  set_time_limit(120s)
  plan = Plan(thousands: 3)
  text = plain_report(plan)
  fields = text.lines().flat_map(line => line.split(',').list())
  tally = Tally {
    fields: fields.size,
    matches: fields.sum(field => plan.keys.count(key => key == field)),
    small_hashes: fields.count(field => Int.wrap(xxh.xxh64(field, 0)) < small_hash),
  }

  var end = plan.bytes_to_escape()
  while not text.is_boundary(end) { end += 1 }
  escaped = text[..end].replace("\"", "\\\"").replace("\n", "\\n")

  for (report, copies) in [by_calls.build(plan), by_machine.build(plan)] {
    expect report.text() == text
    expect copies.map(it => it.text().count("\n")) == [1000, 2000, 3000]
    expect copies.all(it => text.starts_with(it.text()))
    expect by_calls.split(plan, report).0 == tally and by_machine.split(plan, report) == tally
    expect by_calls.escape(plan, report).text() == escaped
    expect by_machine.escape(plan, report).text() == escaped
  }
}

test "the edited document matches a plain Text" {
  set_time_limit(120s)
  plan = Plan(thousands: 20)
  var text = copy plan.document
  for change in plan.changes {
    (start, end) = change.range_in(Strand(text))
    text.replace_range(start, end, plan.inserted_by(change))
  }

  expect by_calls.revise(plan).text() == text and by_machine.revise(plan).text() == text
}
