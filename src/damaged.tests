// Damages good files, which must never make the program panic.
import tasks
import ./report { cmx_report_for, report_for }

// Changes one byte of the text, or cuts it off there.
fn damaged(text: Str, position: u16, new_byte: u8?) -> Text {
  var bytes = copy text.bytes
  at = Int(position) % bytes.size
  if new_byte is some(byte) { bytes[at] = byte } else { bytes.truncate(at) }
  bytes.utf8_lossy()
}

test "a damaged plain list or log is reported on or refused" (
  in_list: Bool,
  position: u16,
  new_byte: u8?,
) {
  var list = "rate 29.97df # x\n1 A 23:59:59;00 00:01:00;02\n2 B 00:00:00;00 00:10:00;00 wipe 9 end"
  var log = "rate 29.97df\r\nA 23:00:00;00 00:00:00;00\r\nB 00:00:00;00 11:59:59;29\r\n"
  expect report_for(list, [log]) succeeds
  if in_list {
    list = damaged(list, position, new_byte)
  } else {
    log = damaged(log, position, new_byte)
  }

  _ = tasks.isolated(
    limits: tasks.Limits { cpu: :total(1s), memory: 1 << 28 },
    () => (report_for(list, [log]) catch _ { "refused" }).size,
  )
}

test "a damaged CMX list is reported on or refused" (position: u16, new_byte: u8?) {
  list = """
    TITLE: X
    FCM: DROP FRAME
    1 A V C 00;00;00;00 00:00:00;00 23:59:59;00 00:01:00;02
    1 B V W001 999 00:00:00;00 00:09:00;04 00:01:00;02 00:10:00;04
    M2 A -9999.999 00:00:00;00
    """
  log = "rate 29.97df\nA 23:00:00;00 00:00:00;00"
  expect cmx_report_for("29.97df", list, log) succeeds
  _ = cmx_report_for("29.97df", damaged(list, position, new_byte), log) catch _ { "refused" }
}
