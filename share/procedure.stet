// The terms of the complaints procedure, which the server enforces and the page explains.
import ./wording { QuestionText, Reason, Remedy, ReplyText }

pub const final_stage = 3
pub const max_points = 20
pub const days_for_findings = 14
pub const days_to_reply = 7
pub const rounds_per_stage = 2

// A handler who upholds a point says what will be done, which may be less than was asked for.
pub type Verdict = upheld(remedy: Remedy) | rejected

// What a member makes of a finding.
pub type Choice = accept | appeal(grounds: Reason)

// Where one point stands. The last two are settled.
pub type Standing = awaiting_finding | awaiting_answer | accepted | final

// Where a whole complaint stands.
pub type Phase = awaiting_findings | awaiting_answers | closed

// What a handler and a member each send about one point, which they name by its number.
pub data Ruling { key number: Int, verdict: Verdict, reason: Reason }
pub data Answer { key number: Int, choice: Choice }
pub data Question { key number: Int, text: QuestionText }
pub data Reply { key number: Int, text: ReplyText }
