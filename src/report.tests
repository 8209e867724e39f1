// Whole reports are compared with the models in models/.
import ./camera_log
import ./cmx
import ./edit_list
import ./notation

// The tests of models and of damaged input import these two.
pub fn report_for(list_text: Str, log_texts: [Text], grouping: Grouping = :by_edit) -> Text {
  list = edit_list.parse(list_text).timeline()
  write(list, conform.check(list, log_texts.map(log => camera_log.parse(log))), grouping)
}

pub fn cmx_report_for(rate: Str, list_text: Str, log: Str, grouping: Grouping = :by_edit) -> Text {
  list = cmx.parse(list_text, notation.read_rate(rate))
  write(list, conform.check(list, [camera_log.parse(log)]), grouping)
}

test "a shot and both of its handles may each last almost 12 hours" {
  list = """
    rate 60
    1 A 00:00:00:00 11:59:59:59
    2 B 00:00:00:00 11:59:59:59 dissolve 2591999 end
    3 A 12:00:00:00 23:59:59:59 dissolve 2591999 start
    """
  log = """
    rate 60
    A 00:00:00:00 11:59:59:59
    A 12:00:00:00 23:59:59:59
    B 00:00:00:00 08:00:00:00
    B 08:00:00:00 16:00:00:00
    B 16:00:00:00 23:59:59:57
    """
  expect report_for(list, [log]) == """
    Edit 2 (line 3) on reel B lacks:
      23:59:59:57 00:00:00:00  3 frames of the head handle
      23:59:59:57 23:59:59:58  1 frame of the tail handle

    FAILED: footage is missing from 1 of 3 edits.

    """
}
