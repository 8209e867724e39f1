// Why two days of footage stand for every day.
part of footage

pub proof fn only_time_of_day_matters(rate: Rate, recordings: [Recording], reel: Str, frame: Int) {
  claim was_recorded(rate, recordings, reel, frame)
    == was_recorded(rate, recordings, reel, frame.floor_mod(rate.per_day()))
}
