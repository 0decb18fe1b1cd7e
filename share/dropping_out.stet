// How long a buyer has to drop out of a group buy that went ahead.

// From this moment on it's too late, and the buyer list is final.
pub fn ends_at(closed_at: Moment) -> Moment { closed_at + 48h }
