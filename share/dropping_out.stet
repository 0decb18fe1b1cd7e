// When a buyer may drop out of a group buy that went ahead. The server and the page both go by
// this.

// From this moment on it's too late, and the buyer list is final.
pub fn ends_at(closed_at: Moment) -> Moment { closed_at + 48h }

// The price stays, and the factory wouldn't give it for fewer than its minimum.
pub fn leaves_enough(units: Int, leaving: Int, minimum: Int) -> Bool { units - leaving >= minimum }
