// What a list needs from its reels, whichever way the list was written.
import ./spans { Span, holds }
import ./timecode { Rate }

// The source frames that one line of a list plays. A part that has no frames is none.
pub data Clip {
  name: Text,
  line: Int,
  edit_line: Int,  // The line on which its edit starts. Clips that share one count as one edit.
  reel: Text,
  head_handle: Span?,
  shot: Span?,
  tail_handle: Span?,
}

pub spec fn Clip.needs(self, frame: Int) -> Bool {
  holds(@head_handle, frame) or holds(@shot, frame) or holds(@tail_handle, frame)
}

pub spec fn fits_in_a_day(rate: Rate, part: Span?) -> Bool {
  if part is some(span) { span.end - span.start <= rate.per_day() }
}

pub spec fn Clip.fits(self, rate: Rate) -> Bool {
  fits_in_a_day(rate, @head_handle)
    and fits_in_a_day(rate, @shot)
    and fits_in_a_day(rate, @tail_handle)
}

pub type Timeline {
  pub readonly rate: Rate,
  pub readonly clips: List<Clip>,
  pub readonly edit_count: Size,  // This includes black, which has no clips.
  pub readonly sound_event_count: Size,
}
  claim @edit_count > 0
  claim every clip in @clips { clip.fits(@rate) }

pub fn Timeline.new(
  rate: Rate,
  take clips: List<Clip>,
  edit_count: Size,
  sound_event_count: Size,
) -> Timeline {
  proved require edit_count > 0 and every clip in clips { clip.fits(rate) }

  Timeline { rate, clips, edit_count, sound_event_count }
}
