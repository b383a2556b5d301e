// Each way that a run can fail. These name it on standard error, and return its exit code. A bad
// option is left to `cli.report`, which returns 2.
import io
import system

pub fn report_bad_line(line_number: Int, problem: Str) -> u8 {
  io.report(1, "potholes: line {line_number}: {system.unquoted_line(problem)}")
}

pub fn report_unreadable_input(reason: io.Error) -> u8 { io.report(2, "potholes: {reason}") }

pub fn report_lost_line(line_number: Int) -> u8 {
  io.report(3, "potholes: line {line_number}: the output is incomplete")
}

pub fn report_lost_list() -> u8 { io.report(3, "potholes: the work list is incomplete") }
