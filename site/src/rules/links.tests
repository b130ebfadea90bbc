// A challenge's link and its saved progress have only its code, so each design has to keep its code
// and its lineup. If this test fails, undo the change that caused it, and leave the record alone.
import ./challenge { set_challenge }
import ./code { Code, code_of }
import ./samples { recorded_line }

const record: Str = embed "challenges.txt"

test "each recorded code means the challenge that it always has" {
  set_time_limit(3m)
  lines = record.lines()
  expect lines.size == 100
  for line in lines {
    design = Code { text: line.cut(' ').0 }.design() else panic("it's no longer a code")
    expect recorded_line(code_of(design).text, set_challenge(design)) == line
  }
}
