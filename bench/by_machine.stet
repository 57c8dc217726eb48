// The parts of the load in load.stet, as programs on the machine. Each gives the same answer as the
// function with its name in by_calls.stet.
import ../machine { Machine, NumberRegister, StringRegister }
import ../strand { Strand }
import ./plan { Plan, Tally, fields_per_row, rows_per_copy, small_hash }

// The program writes a thousand rows, and the host keeps a copy each time that it ends.
pub fn build(plan: Plan) -> (Strand, List<Strand>) {
  var machine = Machine.new(), appends = 0
  words = plan.words.map(word => machine.new_string(word))
  (comma, newline) = (machine.new_string(","), machine.new_string("\n"))
  (report, temporary, digits) = (machine.new_string(), machine.new_string(), machine.new_string())
  (zero, one) = (machine.new_number(0), machine.new_number(1))
  (total, end) = (machine.new_number(), machine.new_number())
  for row in 0..rows_per_copy {
    for field in plan.fields.chunk(row, fields_per_row) {
      match field {
        :word(index) => emit_add(edit machine, report, temporary, edit appends, words[index])
        :number(step) => {
          machine.emit(:add(total, total, machine.new_number(step)))
          machine.emit(:decimal(digits, total))
          emit_add(edit machine, report, temporary, edit appends, digits)
        }
      }

      emit_add(edit machine, report, temporary, edit appends, comma)
    }

    machine.emit(:size(end, report))
    machine.emit(:subtract(end, end, one))
    machine.emit(:cut(report, report, zero, end))
    emit_add(edit machine, report, temporary, edit appends, newline)
  }

  var copies = List<Strand>()
  for _ in 0..plan.thousands {
    machine.rewind()
    machine.run()
    copies.push(machine.string(report))
  }

  (machine.string(report), copies)
}

fn emit_add(
  edit machine: Machine,
  report: StringRegister,
  temporary: StringRegister,
  edit appends: Int,
  piece: StringRegister,
) {
  appends += 1
  if appends % 2 == 0 { return machine.emit(:join(report, report, piece)) }
  machine.emit(:join(temporary, report, piece))
  machine.emit(:copy_string(report, temporary))
}

fn holding(edit machine: Machine, string: Strand) -> StringRegister {
  register = machine.new_string()
  machine.string(register) = string
  register
}

pub fn split(plan: Plan, text: Strand) -> Tally {
  var machine = Machine.new()
  keys = plan.keys.map(key => machine.new_string(key))
  (comma, newline) = (machine.new_string(","), machine.new_string("\n"))
  (report, line, field) = (holding(edit machine, text), machine.new_string(), machine.new_string())
  (zero, one, order) = (machine.new_number(0), machine.new_number(1), machine.new_number())
  (line_start, line_end) = (machine.new_number(), machine.new_number())
  (start, end, size) = (machine.new_number(), machine.new_number(), machine.new_number())
  (fields, matches) = (machine.new_number(), machine.new_number())
  (small_hashes, hash) = (machine.new_number(), machine.new_number())
  (next_line, next_field, done) = (machine.new_label(), machine.new_label(), machine.new_label())
  (found, counted) = (machine.new_label(), machine.new_label())

  machine.place(next_line)
  machine.emit(:find(line_end, report, newline, line_start))
  machine.emit(:jump_if_less(line_end, zero, done))
  machine.emit(:cut(line, report, line_start, line_end))
  machine.emit(:add(line_start, line_end, one))
  machine.emit(:size(size, line))
  machine.emit(:copy_number(start, zero))

  machine.place(next_field)
  machine.emit(:find(end, line, comma, start))
  machine.emit(:jump_if_less(machine.new_number(-1), end, found))
  machine.emit(:copy_number(end, size))
  machine.place(found)
  machine.emit(:cut(field, line, start, end))
  machine.emit(:add(fields, fields, one))
  machine.emit(:hash(hash, field))
  machine.emit(:jump_if_less(machine.new_number(small_hash - 1), hash, counted))
  machine.emit(:add(small_hashes, small_hashes, one))
  machine.place(counted)
  for key in keys {
    (same, different) = (machine.new_label(), machine.new_label())
    machine.emit(:compare(order, field, key))
    machine.emit(:jump_if_equal(order, zero, same))
    machine.emit(:jump(different))
    machine.place(same)
    machine.emit(:add(matches, matches, one))
    machine.place(different)
  }

  machine.emit(:add(start, end, one))
  machine.emit(:jump_if_less(end, size, next_field))
  machine.emit(:jump(next_line))
  machine.place(done)
  machine.run()
  Tally {
    fields: machine.number(fields),
    matches: machine.number(matches),
    small_hashes: machine.number(small_hashes),
  }
}

pub fn escape(plan: Plan, text: Strand) -> Strand {
  var machine = Machine.new()
  report = holding(edit machine, text)
  (escaped, letter) = (machine.new_string(), machine.new_string())
  (at, width, order) = (machine.new_number(), machine.new_number(), machine.new_number())
  (zero, limit) = (machine.new_number(0), machine.new_number(plan.bytes_to_escape()))
  (again, check) = (machine.new_label(), machine.new_label())
  (on_quote, on_newline) = (machine.new_label(), machine.new_label())

  machine.emit(:jump(check))
  for (label, replacement) in [(on_quote, "\\\""), (on_newline, "\\n")] {
    machine.place(label)
    machine.emit(:join(escaped, escaped, machine.new_string(replacement)))
    machine.emit(:jump(check))
  }

  machine.place(again)
  machine.emit(:char_at(letter, report, at))
  machine.emit(:size(width, letter))
  machine.emit(:add(at, at, width))
  for (label, special) in [(on_quote, "\""), (on_newline, "\n")] {
    machine.emit(:compare(order, letter, machine.new_string(special)))
    machine.emit(:jump_if_equal(order, zero, label))
  }

  machine.emit(:join(escaped, escaped, letter))
  machine.place(check)
  machine.emit(:jump_if_less(at, limit, again))
  machine.run()
  machine.string(escaped)
}

// The host picks each place, since no instruction tests for the start of a character.
pub fn revise(plan: Plan) -> Strand {
  var machine = Machine.new()
  (document, word) = (machine.new_string(plan.document), machine.new_string())
  (front, back) = (machine.new_string(), machine.new_string())
  (zero, start) = (machine.new_number(0), machine.new_number())
  (end, size) = (machine.new_number(), machine.new_number())
  machine.emit(:size(size, document))
  machine.emit(:cut(front, document, zero, start))
  machine.emit(:cut(back, document, end, size))
  machine.emit(:join(front, front, word))
  machine.emit(:join(document, front, back))

  for change in plan.changes {
    (first, last) = change.range_in(machine.string(document))
    (machine.number(start), machine.number(end)) = (first, last)
    machine.string(word) = Strand(plan.inserted_by(change))
    machine.rewind()
    machine.run()
  }

  machine.string(document)
}

pub fn flatten_and_hash(take results: List<Strand>) -> List<Int> {
  var machine = Machine.new(), hashes = List<NumberRegister>()
  for result in take results {
    (string, hash) = (machine.new_string(), machine.new_number())
    machine.string(string) = result
    machine.emit(:flatten(string))
    machine.emit(:hash(hash, string))
    hashes.push(hash)
  }

  machine.run()
  hashes.map(hash => machine.number(hash))
}
