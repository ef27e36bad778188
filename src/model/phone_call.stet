// An engineer's call to an owner. It tells the other engineers, and never counts as a report.

pub type Outcome = no_reply | left_message | spoke

pub data PhoneCall { engineer_id: Text, at: Moment, outcome: Outcome }
