// The machine's fast loop. It runs the common cases of each instruction, and stops at anything
// else, including every fault, which it leaves to the plain code in machine.stet.

must only panic explicitly

import ./forms/short { Block }
import ./machine { Instruction, Label, Registers, is_closed, values_of }
import ./meaning { Program, Run, State }
import ./strand { Strand }

// An instruction whose label has been looked up, or a common pair of them. The second of a pair
// keeps its own Op too, since a jump may land on it.
pub type Op =
  | unprepared
  | plain
  | copy_string(u32, u32)
  | append(u32, u32)
  | append_and_copy(u32, u32, u32)
  | cut(u32, u32, u32, u32)
  | truncate(u32, u32, u32)
  | char_at(u32, u32, u32)
  | decimal(u32, u32)
  | size(u32, u32)
  | find(u32, u32, u32, u32)
  | compare(u32, u32, u32)
  | compare_and_jump_if_equal(u32, u32, u32, u32, u32)
  | hash(u32, u32)
  | copy_number(u32, u32)
  | add(u32, u32, u32)
  | subtract(u32, u32, u32)
  | jump(u32)
  | jump_if_equal(u32, u32, u32)
  | jump_if_less(u32, u32, u32)

// Whether `op` does the work of the first instruction of `code`, or of the first two.
pub spec fn Op.stands_for(self, code: [Instruction], labels: [Size?]) -> Bool {
  first = code.first() else return false
  match self {
    :unprepared | :plain => true
    :copy_string(r, s) => first is :copy_string(to, from) and to.index == r and from.index == s
    :append(r, s) =>
      first is :join(to, front, back) and to.index == r and front.index == r and back.index == s
    :append_and_copy(r, s, t) => first is :join(sum, front, back)
      and sum.index == t
      and front.index == r
      and back.index == s
      and t != r
      and code.size > 1
      and code[1] is :copy_string(to, from)
      and to.index == r
      and from.index == t
    :cut(r, s, m, n) => first is :cut(to, from, start, end)
      and to.index == r
      and from.index == s
      and start.index == m
      and end.index == n
    :truncate(r, m, n) => first is :cut(to, from, start, end)
      and to.index == r
      and from.index == r
      and start.index == m
      and end.index == n
    :char_at(r, s, n) =>
      first is :char_at(to, from, at) and to.index == r and from.index == s and at.index == n
    :decimal(r, n) => first is :decimal(to, from) and to.index == r and from.index == n
    :size(r, s) => first is :size(to, from) and to.index == r and from.index == s
    :find(r, s, t, n) => first is :find(to, from, needle, start)
      and to.index == r
      and from.index == s
      and needle.index == t
      and start.index == n
    :compare(r, s, t) =>
      first is :compare(to, a, b) and to.index == r and a.index == s and b.index == t
    :compare_and_jump_if_equal(r, s, t, n, goal) => first is :compare(to, a, b)
      and to.index == r
      and a.index == s
      and b.index == t
      and code.size > 1
      and code[1] is :jump_if_equal(order, other, label)
      and order.index == r
      and other.index == n
      and is_at(label, goal, labels)
    :hash(r, s) => first is :hash(to, from) and to.index == r and from.index == s
    :copy_number(r, n) => first is :copy_number(to, from) and to.index == r and from.index == n
    :add(r, m, n) => first is :add(to, a, b) and to.index == r and a.index == m and b.index == n
    :subtract(r, m, n) =>
      first is :subtract(to, a, b) and to.index == r and a.index == m and b.index == n
    :jump(goal) => first is :jump(label) and is_at(label, goal, labels)
    :jump_if_equal(m, n, goal) => first is :jump_if_equal(a, b, label)
      and a.index == m
      and b.index == n
      and is_at(label, goal, labels)
    :jump_if_less(m, n, goal) => first is :jump_if_less(a, b, label)
      and a.index == m
      and b.index == n
      and is_at(label, goal, labels)
  }
}

spec fn is_at(label: Label, goal: Int, labels: [Size?]) -> Bool {
  label.index < labels.size and labels[label.index] is some(position) and position == goal
}

pub spec fn stand_for(ops: [Op], code: [Instruction], labels: [Size?]) -> Bool {
  ops.size == code.size and every at, op in ops { op.stands_for(code[at..], labels) }
}

// Returns the Op for the first instruction of `code`.
pub fn prepare(code: [Instruction], label_positions: [Size?]) -> Op {
  require code.size > 0
  claim result.stands_for(code, label_positions)

  pair(code, label_positions) else single(code[0], label_positions) else :plain
}

fn target(label: Label, label_positions: [Size?]) -> u32? {
  u32.of(try (try label_positions.get(label.index)))
}

fn pair(code: [Instruction], labels: [Size?]) -> Op? {
  match code {
    [:join(sum, front, back), :copy_string(to, from), ..]
      if to == front and from == sum and sum != to =>
        :append_and_copy(try u32.of(front.index), try u32.of(back.index), try u32.of(sum.index))
    [:compare(to, a, b), :jump_if_equal(order, other, label), ..] if order == to =>
      :compare_and_jump_if_equal(
        try u32.of(to.index),
        try u32.of(a.index),
        try u32.of(b.index),
        try u32.of(other.index),
        try target(label, labels),
      )
    else => none
  }
}

fn single(instruction: Instruction, labels: [Size?]) -> Op? {
  match instruction {
    :copy_string(to, from) => :copy_string(try u32.of(to.index), try u32.of(from.index))
    :join(to, front, back) if to == front => :append(try u32.of(to.index), try u32.of(back.index))
    :cut(to, from, start, end) if to == from =>
      :truncate(try u32.of(to.index), try u32.of(start.index), try u32.of(end.index))
    :cut(to, from, start, end) => :cut(
      try u32.of(to.index),
      try u32.of(from.index),
      try u32.of(start.index),
      try u32.of(end.index),
    )
    :char_at(to, from, at) =>
      :char_at(try u32.of(to.index), try u32.of(from.index), try u32.of(at.index))
    :decimal(to, from) => :decimal(try u32.of(to.index), try u32.of(from.index))
    :size(to, from) => :size(try u32.of(to.index), try u32.of(from.index))
    :find(to, from, needle, start) => :find(
      try u32.of(to.index),
      try u32.of(from.index),
      try u32.of(needle.index),
      try u32.of(start.index),
    )
    :compare(to, a, b) => :compare(try u32.of(to.index), try u32.of(a.index), try u32.of(b.index))
    :hash(to, from) => :hash(try u32.of(to.index), try u32.of(from.index))
    :copy_number(to, from) => :copy_number(try u32.of(to.index), try u32.of(from.index))
    :add(to, a, b) => :add(try u32.of(to.index), try u32.of(a.index), try u32.of(b.index))
    :subtract(to, a, b) => :subtract(try u32.of(to.index), try u32.of(a.index), try u32.of(b.index))
    :jump(label) => :jump(try target(label, labels))
    :jump_if_equal(a, b, label) =>
      :jump_if_equal(try u32.of(a.index), try u32.of(b.index), try target(label, labels))
    :jump_if_less(a, b, label) =>
      :jump_if_less(try u32.of(a.index), try u32.of(b.index), try target(label, labels))
    else => none
  }
}

// Whether the fast loop can take over at `start`: the ops stand for the run's program, which names
// only these registers, and the run has got to there.
spec fn can_run(ops: [Op], start: Int, strings: [Strand], numbers: [Int], progress: Run) -> Bool {
  program = progress.program
  stand_for(ops, program.code, program.label_positions)
    and is_closed(program.code, program.label_positions, strings.size, numbers.size)
    and is_run_at(progress, progress, strings, numbers, start)
}

// Whether `progress` is the same run as `before`, and has got to these values and this position.
spec fn is_run_at(progress: Run, before: Run, strings: [Strand], numbers: [Int], at: Int) -> Bool {
  progress.program == before.program
    and progress.start == before.start
    and 0 <= at <= progress.program.code.size
    and progress.is_at(State { values: values_of(strings, numbers), position: at })
}

// Whether at most the registers' values have changed.
spec fn has_same_shape(registers: Registers, before: Registers) -> Bool {
  registers.strings.size == before.strings.size
    and registers.numbers.size == before.numbers.size
    and registers.max_size == before.max_size
}

// Runs from `start` on, and returns the position of the first instruction that it didn't run.
pub fn run(
  ops: [Op],
  start: Size,
  edit registers: Registers,
  edit progress: ProofOnly<Run>,
) -> Size {
  proved require can_run(ops, start, registers.strings, registers.numbers, progress)
  proved require progress.program.max_size == registers.max_size
  claim is_run_at(progress, old progress, registers.strings, registers.numbers, result)
  claim has_same_shape(registers, old registers)

  var steps = 0
  run_ops(
    ops,
    start,
    edit registers.strings,
    edit registers.numbers,
    min(registers.max_size, strand.max_size),
    edit steps,
    false,
    edit progress,
  )
}

// Like `run`, but takes each instruction off `steps`, and stops before it could use them all up.
pub fn run_for(
  ops: [Op],
  start: Size,
  edit registers: Registers,
  edit steps: Int,
  edit progress: ProofOnly<Run>,
) -> Size {
  proved require can_run(ops, start, registers.strings, registers.numbers, progress)
  proved require progress.program.max_size == registers.max_size
  claim is_run_at(progress, old progress, registers.strings, registers.numbers, result)
  claim has_same_shape(registers, old registers)
  claim steps + progress.steps == old steps + (old progress).steps
    and min(old steps, 0) <= steps <= old steps

  run_ops(
    ops,
    start,
    edit registers.strings,
    edit registers.numbers,
    min(registers.max_size, strand.max_size),
    edit steps,
    true,
    edit progress,
  )
}

// `run` and `run_for` each get their own copy of this, so `run` spends nothing on counting steps.
inline fn run_ops(
  ops: [Op],
  start: Size,
  edit strings: [Strand],
  edit numbers: [Int],
  limit: Size,
  edit steps: Int,
  counts_steps: Bool,
  edit progress: ProofOnly<Run>,
) -> Size {
  proved require can_run(ops, start, strings, numbers, progress)
  proved require limit == min(progress.program.max_size, strand.max_size)
  claim is_run_at(progress, old progress, strings, numbers, result)
  claim strings.size == old strings.size and numbers.size == old numbers.size
  claim if counts_steps { steps + progress.steps == old steps + (old progress).steps }
  claim min(old steps, 0) <= steps <= old steps

  var at: Int = start, cursor = Cursor {}
  while ops.get(at) is some(op) {
    invariant is_run_at(progress, old progress, strings, numbers, at)
    invariant strings.size == old strings.size and numbers.size == old numbers.size
    invariant if counts_steps { steps + progress.steps == old steps + (old progress).steps }
    invariant min(old steps, 0) <= steps <= old steps
    invariant 0 <= at <= ops.size and cursor.is_fresh(strings)

    if counts_steps and steps < 2 { break }
    spec before = State { values: values_of(strings, numbers), position: at }
    prove op.stands_for(progress.program.code[at..], progress.program.label_positions)
    var next = at + 1
    match op {
      :unprepared | :plain => break
      :copy_string(to, from) => {
        cursor.forget(to)
        strings[to] = strings[from]
      }
      :append(to, back) => if not append(edit strings, to, back, limit) { break }
      :append_and_copy(to, back, sum) => {
        if not append(edit strings, to, back, limit) { break }
        cursor.forget(sum)
        strings[sum] = strings[to]
        next += 1
        if counts_steps { steps -= 1 }
      }
      :cut(to, from, first, last) => {
        if strings[from].block_slice(numbers[first], numbers[last]) is some(part) {
          if not strings[to].set_block(part) { break }
        } else {
          cursor.forget(to)
          strings[to] = strings[from].slice_any(numbers[first], numbers[last]) catch _ { break }
        }
      }
      :truncate(to, first, last) => {
        if numbers[first] != 0 or not strings[to].quick_truncate(numbers[last]) { break }
      }
      :char_at(to, from, offset) => {
        character = cursor.char_at(strings, from, numbers[offset]) else break
        proof meaning.is_character_at(strings[from].content(), numbers[offset], character)
        if not strings[to].set_block(Block.of_char(character)) { break }
      }
      :decimal(to, from) => {
        digits = Block.of_number(numbers[from]) else break
        if not strings[to].set_block(digits) { break }
      }
      :size(to, from) => numbers[to] = strings[from].size()
      :find(to, from, needle, first) => {
        found = strings[from].find(strings[needle], numbers[first]) catch _ { break }
        numbers[to] = found else -1
      }
      :compare(to, a, b) => numbers[to] = strings[a].compare(strings[b])
      :compare_and_jump_if_equal(to, a, b, other, goal) => {
        numbers[to] = strings[a].compare(strings[b])
        next = if numbers[to] == numbers[other] { goal } else { next + 1 }
        if counts_steps { steps -= 1 }
      }
      :hash(to, from) => numbers[to] = Int.wrap(strings[from].hash())
      :copy_number(to, from) => numbers[to] = numbers[from]
      :add(to, a, b) => numbers[to] = numbers[a].checked_add(numbers[b]) else break
      :subtract(to, a, b) => numbers[to] = numbers[a].checked_sub(numbers[b]) else break
      :jump(goal) => next = goal
      :jump_if_equal(a, b, goal) => if numbers[a] == numbers[b] { next = goal }
      :jump_if_less(a, b, goal) => if numbers[a] < numbers[b] { next = goal }
    }

    spec after = State { values: values_of(strings, numbers), position: next }
    prove op.goes(progress.program, before, after)
    proof goes_on(progress, op, before, after)
    progress = proof_only(Run { ..progress, steps: progress.steps + op.steps() })
    at = next
    if counts_steps { steps -= 1 }
  }

  at
}

// How many instructions an Op stands for.
spec fn Op.steps(self) -> Int {
  if self is :append_and_copy(_, _, _) | :compare_and_jump_if_equal(_, _, _, _, _) { 2 } else { 1 }
}

// Whether that many instructions take `program` from `before` to `after`.
spec fn Op.goes(self, program: Program, before: State, after: State) -> Bool {
  next = program.next(before) else return false
  if @steps() == 1 { next == after } else { program.next(next) == after }
}

proof fn goes_on(progress: Run, op: Op, before: State, after: State) {
  require progress.is_at(before) and op.goes(progress.program, before, after)
  claim Run { ..progress, steps: progress.steps + op.steps() }.is_at(after)
}

// Whether the string at index `back` has been appended to the one at `to`, within `limit`, if
// `is_done`. Nothing else has changed since `before`.
spec fn is_append(
  is_done: Bool,
  strings: [Strand],
  before: [Strand],
  to: Size,
  back: Size,
  limit: Size,
) -> Bool {
  max(to, back) < strings.size
    and strings.size == before.size
    and strings[to].content()
      == before[to].content() + (if is_done { before[back].content() } else { [] })
    and (not is_done or strings[to].content().size <= limit)
    and strings[to].keeps_settled(before[to])
    and every index, string in strings { index == to or identical(string, before[index]) }
}

// Returns false, and changes nothing, unless the piece is inline and the result is well under
// `limit`.
inline fn append(edit strings: [Strand], to: u32, back: u32, limit: Size) -> Bool {
  require to < strings.size and back < strings.size
  proved require limit <= strand.max_size
  claim is_append(result, strings, old strings, to, back, limit)

  if strings[back].block() is some(piece) and strings[to].append_block(piece, limit) { return true }
  append_short(edit strings, to, back, limit)
}

// The rarer case, which may allocate. It isn't inline, so that the fast loop stays small.
fn append_short(edit strings: [Strand], to: u32, back: u32, limit: Size) -> Bool {
  require to < strings.size and back < strings.size
  proved require limit <= strand.max_size
  claim is_append(result, strings, old strings, to, back, limit)

  to != back and strings.edit_two(to, back, (string, piece) => string.append_to_rope(piece, limit))
}

const window_size = 128

// A copy of the bytes that follow the last character that was looked up in a long string, so that
// reading on from there doesn't walk down a tree. They never come from the part of a string that's
// inside its value, so only replacing the whole string can make them stale.
type Cursor { register: Int = -1, start: Size = 0, window: [u8; window_size] = [0; window_size] }

spec fn Cursor.is_fresh(self, strings: [Strand]) -> Bool {
  @register == -1 or (0 <= @register < strings.size and @is_in(strings[@register]))
}

spec fn Cursor.is_in(self, string: Strand) -> Bool {
  @start + window_size <= string.settled().size
    and @window[..] == string.settled()[@start..@start + window_size]
}

inline fn Cursor.forget(edit self, register: u32) {
  if @register == register { @register = -1 }
}

inline fn Cursor.char_at(edit self, strings: [Strand], register: u32, at: Int) -> Char? {
  proved require @is_fresh(strings) and register < strings.size
  claim @is_fresh(strings)
  claim if result is some(character) {
    register < strings.size and appears_at(strings[register].content(), "{character}", at)
  }

  if @register == register and @start <= at <= @start + (window_size - 4) {
    return char_in(@window, at - @start)
  }

  @move_to(strings[register], register, at)
}

fn Cursor.move_to(edit self, string: Strand, register: u32, at: Int) -> Char? {
  claim identical(self, old self) or (@register == register and @is_in(string))
  claim if result is some(character) { appears_at(string.content(), "{character}", at) }

  if not 0 <= at < string.size() { return none }
  run = string.run_at(at)
  if run.size >= window_size {
    self = Cursor { register, start: at, window: copy run[..window_size] }
  }

  char_in(run, 0)
}

inline fn char_in(bytes: [u8], at: Size) -> Char? {
  proved require at < bytes.size
  claim if result is some(character) { appears_at(bytes, "{character}", at) }

  if bytes[at] < 0x80 { return Char(bytes[at]) }
  (character, _) = try bytes.decode_char(at)
  character
}
