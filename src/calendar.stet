// The nights of the week, and the hours of a night.

pub const night_count = 7

// Monday is night 0.
pub type Night = Int where 0 <= it < night_count

// Hours since the dome opened, at 21:00.
pub type Hour = Int where 0 <= it <= 8

// The survey has the telescope first. After that, a follow-up starts each hour, three at most.
pub const survey_hour = 0
pub const first_follow_up_hour = 2
pub const last_follow_up_hour = 4

pub data Time { night: Night, hour: Hour }

// Hours since the dome opened on Monday.
pub fn Time.hours(self) -> Int { 24 * @night + @hour }

const night_names: [Str; night_count] = ["Mon", "Tue", "Wed", "Thu", "Fri", "Sat", "Sun"]

pub fn night_name(night: Night) -> Str { night_names[night] }

// The small hours keep the name of the evening on which their night began.
pub fn Time.label(self) -> Text { "{night_name(@night)} {((21 + @hour) % 24).zero_pad(2)}:00" }

expect Time { night: 0, hour: 0 }.label() == "Mon 21:00"
expect Time { night: 6, hour: 4 }.label() == "Sun 01:00"
expect Time { night: 2, hour: 3 }.hours() == 51
