// Checks strings that are far larger than memory, up to the largest that's allowed, in a built
// program. They're made by doubling, so their parts are shared.
import ../machine { Machine, Reason }
import ../strand { Refusal, Strand, max_size }
import ./support/measure { Failed }

fn check(is_true: Bool, what: Str) {
  if not is_true { fail Failed { why: "it isn't so that {what}" } }
}

fn doubled(times: Int, text: Str = "ab") -> Strand {
  var string = Strand(text)
  for _ in 0..times { string.append(string) }
  string
}

fn is_too_long(change: fn() fails Refusal) -> Bool {
  change() catch refusal { return refusal == :too_long(max_size) }
  false
}

fn check_largest() {
  var string = doubled(47)
  check(is_too_long(() => string.append(Strand("c"))), "a long append is refused")
  check(is_too_long(() => string.prepend(copy string)), "a long prepend is refused")
  check(string.size() == 1 << 48, "a refused join changes nothing")
  check(string.slice(string.size() - 3, string.size()).text() == "bab", "the end is kept")

  // These go to the rope's tail, by the shortest path.
  string = string.slice(0, max_size - 100)
  for _ in 0..100 { string.append(Strand("c")) }
  check(is_too_long(() => string.append(Strand("c"))), "the last byte of room is the limit")
}

fn check_machine_limit() {
  var machine = Machine.new(max_size: 2 * max_size)
  (text, piece, again) = (machine.new_string(), machine.new_string("c"), machine.new_label())
  machine.string(text) = doubled(47).slice(0, max_size - 100)
  machine.place(again)
  machine.emit(:join(text, text, piece))
  machine.emit(:jump(again))
  reason: Reason? = {
    _ = machine.run_for(1000)
    none
  } catch fault {
    fault.reason
  }

  check(reason == Reason.refused(:too_long(max_size)), "a machine can't raise the limit")
  check(machine.string(text).size() == max_size, "a machine fills all of the room")
}

fn check_search() {
  var string = doubled(40)
  end = string.size()
  string.append(Strand("c"))
  check(string.find(Strand("ba")) == 1, "a search stops at its match")
  check(string.find(Strand("bc"), end - 5000) == end - 1, "a search starts where it's told")
}

fn check_indexes() {
  string = doubled(44, "é日😀a")
  middle = 35_184_372_088_834
  check(string.length() == 70_368_744_177_664, "a huge string has its length")
  check(string.index_to_offset(middle) == 87_960_930_222_085, "a huge index has its offset")
  check(string.offset_to_index(87_960_930_222_085) == middle, "a huge offset has its index")
  check(string.char_at_index(middle) == '😀', "a huge index has its character")
  check(string.slice_by_index(-3, -1).text() == "日😀", "a part is counted from the end")
  check(string.slice_by_index(1, -1).char_at_index(middle) == 'a', "a huge part has its indexes")
  check(string.find_by_index(Strand("aé"), middle) == middle + 1, "a search starts at its index")

  largest = doubled(47)
  check(largest.length() == max_size, "the largest string has its length")
  check(largest.char_at_index(-max_size) == 'a', "the lowest index is the first character")
}

fn check_trim() {
  (kept, margin) = (doubled(46), doubled(22, " \n"))
  result = margin.join(kept).join(margin).trim()
  check(result.size() == kept.size(), "a huge string loses its white space")
  check(result.char_at_index(0) == 'a' and result.char_at_index(-1) == 'b', "it keeps its ends")
  check(doubled(47).trim().size() == max_size, "the largest string is trimmed already")
}

fn main() {
  check_largest()
  check_machine_limit()
  check_search()
  check_indexes()
  check_trim()
}
