// Anyone can join, and what they save is held in memory. These keep one account from filling it,
// which would stop everyone else from answering.

// Of any stage, since only a draft can be deleted. The largest takes about 21 KB.
pub const max_surveys = 200

// Over all the discussions, in a day by UTC. The largest takes about 9 KB.
pub const max_daily_posts = 200
