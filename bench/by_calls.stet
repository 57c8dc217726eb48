// The parts of the load in load.stet, as direct calls.
import ../strand { Strand }
import ./plan { Plan, Tally, fields_per_row, rows_per_copy, small_hash }

// Returns the report, and the copies that were kept of it.
pub fn build(plan: Plan) -> (Strand, List<Strand>) {
  words = plan.words.map(word => Strand(word))
  (comma, newline) = (Strand(","), Strand("\n"))
  var report = Strand(), temporary = Strand(), copies = List<Strand>(), total = 0, appends = 0
  for _ in 0..plan.thousands {
    for row in 0..rows_per_copy {
      for field in plan.fields.chunk(row, fields_per_row) {
        match field {
          :word(index) => add(edit report, edit temporary, edit appends, words[index])
          :number(step) => {
            total += step
            add(edit report, edit temporary, edit appends, Strand("{total}"))
          }
        }

        add(edit report, edit temporary, edit appends, comma)
      }

      report = report.slice(0, report.size() - 1)
      add(edit report, edit temporary, edit appends, newline)
    }

    copies.push(report)
  }

  (report, copies)
}

// Every other append is `temporary = report + piece; report = temporary`.
fn add(edit report: Strand, edit temporary: Strand, edit appends: Int, piece: Strand) {
  appends += 1
  if appends % 2 == 0 { return report.append(piece) }
  temporary = (copy report).join(piece)
  report = copy temporary
}

// Also returns every fifth line.
pub fn split(plan: Plan, report: Strand) -> (Tally, List<Strand>) {
  keys = plan.keys.map(key => Strand(key))
  (comma, newline) = (Strand(","), Strand("\n"))
  var tally = Tally { fields: 0, matches: 0, small_hashes: 0 }
  var kept = List<Strand>(), line_start = 0, lines = 0
  while report.find(newline, line_start) is some(line_end) {
    line = report.slice(line_start, line_end)
    var start = 0
    while start <= line.size() {
      end = line.find(comma, start) else line.size()
      field = line.slice(start, end)
      tally.fields += 1
      hash = Int.wrap(field.hash())
      tally.small_hashes += Int(hash < small_hash)
      for key in keys { tally.matches += Int(field == key) }
      start = end + 1
    }

    if lines % 5 == 0 { kept.push(line) }
    lines += 1
    line_start = line_end + 1
  }

  (tally, kept)
}

pub fn escape(plan: Plan, report: Strand) -> Strand {
  (quote, newline) = (Strand("\\\""), Strand("\\n"))
  var escaped = Strand(), at = 0
  while at < plan.bytes_to_escape() {
    character = report.char_at(at)
    match character {
      '"' => escaped.append(quote)
      '\n' => escaped.append(newline)
      else => escaped.append(Strand("{character}"))
    }

    at += character.utf8_size()
  }

  escaped
}

pub fn revise(plan: Plan) -> Strand {
  var document = Strand(plan.document)
  for change in plan.changes {
    (start, end) = change.range_in(document)
    front = document.slice(0, start).join(Strand(plan.inserted_by(change)))
    document = front.join(document.slice(end, document.size()))
  }

  document
}
