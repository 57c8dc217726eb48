// The machine's fast loop. It runs the common cases of each instruction, and stops at anything
// else, including every fault, which it leaves to the plain code in machine.stet.

import ./forms/short { Block }
import ./machine { Instruction, Label, Registers }
import ./strand { Strand }

// An instruction whose label has been looked up, or a common pair of them. The second of a pair
// keeps its own Op too, since a jump may land on it.
pub type Op =
  | unprepared
  | plain
  | copy_string(u32, u32)
  | append(u32, u32)
  | append_and_copy(u32, u32, u32)
  | cut(u32, u32, u32, u32)
  | truncate(u32, u32, u32)
  | char_at(u32, u32, u32)
  | decimal(u32, u32)
  | size(u32, u32)
  | find(u32, u32, u32, u32)
  | compare(u32, u32, u32)
  | compare_and_jump_if_equal(u32, u32, u32, u32, u32)
  | hash(u32, u32)
  | copy_number(u32, u32)
  | add(u32, u32, u32)
  | subtract(u32, u32, u32)
  | jump(u32)
  | jump_if_equal(u32, u32, u32)
  | jump_if_less(u32, u32, u32)

// Returns the Op for the first instruction of `code`.
pub fn prepare(code: [Instruction], label_positions: [Size?]) -> Op {
  pair(code, label_positions) else single(code[0], label_positions) else :plain
}

fn target(label: Label, label_positions: [Size?]) -> u32? {
  u32.of(try (try label_positions.get(label.index)))
}

fn pair(code: [Instruction], labels: [Size?]) -> Op? {
  match code {
    [:join(sum, front, back), :copy_string(to, from), ..]
      if to == front and from == sum and sum != to =>
        :append_and_copy(try u32.of(front.index), try u32.of(back.index), try u32.of(sum.index))
    [:compare(to, a, b), :jump_if_equal(order, other, label), ..] if order == to =>
      :compare_and_jump_if_equal(
        try u32.of(to.index),
        try u32.of(a.index),
        try u32.of(b.index),
        try u32.of(other.index),
        try target(label, labels),
      )
    else => none
  }
}

fn single(instruction: Instruction, labels: [Size?]) -> Op? {
  match instruction {
    :copy_string(to, from) => :copy_string(try u32.of(to.index), try u32.of(from.index))
    :join(to, front, back) if to == front => :append(try u32.of(to.index), try u32.of(back.index))
    :cut(to, from, start, end) if to == from =>
      :truncate(try u32.of(to.index), try u32.of(start.index), try u32.of(end.index))
    :cut(to, from, start, end) => :cut(
      try u32.of(to.index),
      try u32.of(from.index),
      try u32.of(start.index),
      try u32.of(end.index),
    )
    :char_at(to, from, at) =>
      :char_at(try u32.of(to.index), try u32.of(from.index), try u32.of(at.index))
    :decimal(to, from) => :decimal(try u32.of(to.index), try u32.of(from.index))
    :size(to, from) => :size(try u32.of(to.index), try u32.of(from.index))
    :find(to, from, needle, start) => :find(
      try u32.of(to.index),
      try u32.of(from.index),
      try u32.of(needle.index),
      try u32.of(start.index),
    )
    :compare(to, a, b) => :compare(try u32.of(to.index), try u32.of(a.index), try u32.of(b.index))
    :hash(to, from) => :hash(try u32.of(to.index), try u32.of(from.index))
    :copy_number(to, from) => :copy_number(try u32.of(to.index), try u32.of(from.index))
    :add(to, a, b) => :add(try u32.of(to.index), try u32.of(a.index), try u32.of(b.index))
    :subtract(to, a, b) => :subtract(try u32.of(to.index), try u32.of(a.index), try u32.of(b.index))
    :jump(label) => :jump(try target(label, labels))
    :jump_if_equal(a, b, label) =>
      :jump_if_equal(try u32.of(a.index), try u32.of(b.index), try target(label, labels))
    :jump_if_less(a, b, label) =>
      :jump_if_less(try u32.of(a.index), try u32.of(b.index), try target(label, labels))
    else => none
  }
}

// Runs from `start` on, and returns the position of the first instruction that it didn't run.
pub fn run(ops: [Op], start: Size, edit registers: Registers) -> Size {
  var steps = 0
  run_ops(
    ops,
    start,
    edit registers.strings,
    edit registers.numbers,
    min(registers.max_size, strand.max_size),
    edit steps,
    false,
  )
}

// Like `run`, but takes each instruction off `steps`, and stops before it could use them all up.
pub fn run_for(ops: [Op], start: Size, edit registers: Registers, edit steps: Int) -> Size {
  run_ops(
    ops,
    start,
    edit registers.strings,
    edit registers.numbers,
    min(registers.max_size, strand.max_size),
    edit steps,
    true,
  )
}

inline fn run_ops(
  ops: [Op],
  start: Size,
  edit strings: [Strand],
  edit numbers: [Int],
  limit: Size,
  edit steps: Int,
  counts_steps: Bool,
) -> Size {
  var at: Int = start, cursor = Cursor {}
  while ops.get(at) is some(op) {
    if counts_steps and steps < 2 { break }
    var next = at + 1
    match op {
      :unprepared | :plain => break
      :copy_string(to, from) => {
        cursor.forget(to)
        strings[to] = strings[from]
      }
      :append(to, back) => if not append(edit strings, to, back, limit) { break }
      :append_and_copy(to, back, sum) => {
        if not append(edit strings, to, back, limit) { break }
        cursor.forget(sum)
        strings[sum] = strings[to]
        next += 1
        if counts_steps { steps -= 1 }
      }
      :cut(to, from, first, last) => {
        if strings[from].block_slice(numbers[first], numbers[last]) is some(part) {
          if not strings[to].set_block(part) { break }
        } else {
          cursor.forget(to)
          strings[to] = strings[from].slice_any(numbers[first], numbers[last]) catch _ { break }
        }
      }
      :truncate(to, first, last) => {
        if numbers[first] != 0 or not strings[to].quick_truncate(numbers[last]) { break }
      }
      :char_at(to, from, offset) => {
        character = cursor.char_at(strings, from, numbers[offset]) else break
        if not strings[to].set_block(Block.of_char(character)) { break }
      }
      :decimal(to, from) => {
        digits = Block.of_number(numbers[from]) else break
        if not strings[to].set_block(digits) { break }
      }
      :size(to, from) => numbers[to] = strings[from].size()
      :find(to, from, needle, first) => {
        found = strings[from].find(strings[needle], numbers[first]) catch _ { break }
        numbers[to] = found else -1
      }
      :compare(to, a, b) => numbers[to] = strings[a].compare(strings[b])
      :compare_and_jump_if_equal(to, a, b, other, goal) => {
        numbers[to] = strings[a].compare(strings[b])
        next = if numbers[to] == numbers[other] { goal } else { next + 1 }
        if counts_steps { steps -= 1 }
      }
      :hash(to, from) => numbers[to] = Int.wrap(strings[from].hash())
      :copy_number(to, from) => numbers[to] = numbers[from]
      :add(to, a, b) => numbers[to] = numbers[a].checked_add(numbers[b]) else break
      :subtract(to, a, b) => numbers[to] = numbers[a].checked_sub(numbers[b]) else break
      :jump(goal) => next = goal
      :jump_if_equal(a, b, goal) => if numbers[a] == numbers[b] { next = goal }
      :jump_if_less(a, b, goal) => if numbers[a] < numbers[b] { next = goal }
    }

    at = next
    if counts_steps { steps -= 1 }
  }

  at
}

// Returns false, and changes nothing, unless the piece is inline and the result is well under
// `limit`.
inline fn append(edit strings: [Strand], to: u32, back: u32, limit: Size) -> Bool {
  if strings[back].block() is some(piece) and strings[to].append_block(piece, limit) { return true }
  append_short(edit strings, to, back, limit)
}

fn append_short(edit strings: [Strand], to: u32, back: u32, limit: Size) -> Bool {
  to != back and strings.edit_two(to, back, (string, piece) => string.append_to_rope(piece, limit))
}

const window_size = 128

// A copy of the bytes that follow the last character that was looked up in a long string, so that
// reading on from there doesn't walk down a tree. They never come from the part of a string that's
// inside its value, so only replacing the whole string can make them stale.
type Cursor { register: Int = -1, start: Size = 0, window: [u8; window_size] = [0; window_size] }

inline fn Cursor.forget(edit self, register: u32) {
  if @register == register { @register = -1 }
}

inline fn Cursor.char_at(edit self, strings: [Strand], register: u32, at: Int) -> Char? {
  if @register == register and @start <= at <= @start + (window_size - 4) {
    return char_in(@window, at - @start)
  }

  @move_to(strings[register], register, at)
}

fn Cursor.move_to(edit self, string: Strand, register: u32, at: Int) -> Char? {
  if not 0 <= at < string.size() { return none }
  run = string.run_at(at)
  if run.size >= window_size {
    self = Cursor { register, start: at, window: copy run[..window_size] }
  }

  char_in(run, 0)
}

inline fn char_in(bytes: [u8], at: Size) -> Char? {
  if bytes[at] < 0x80 { Char(bytes[at]) } else { bytes.decode_char(at)?.0 }
}
