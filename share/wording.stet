// What people write. A form shows the message that follows each `where`.

pub type UserName = Text
  where not it.is_blank() and it.char_count() <= 100, "Enter a name of up to 100 characters."

pub type Title = Text
  where not it.is_blank() and it.char_count() <= 120, "Give it a title of up to 120 characters."

pub type Grievance = Text
  where not it.is_blank() and it.char_count() <= 4_000,
    "Say what went wrong, in up to 4,000 characters."

pub type Remedy = Text
  where not it.is_blank() and it.char_count() <= 1_000,
    "Say what should be done, in up to 1,000 characters."

pub type Reason = Text
  where not it.is_blank() and it.char_count() <= 4_000, "Give a reason, in up to 4,000 characters."

pub type NoteText = Text
  where not it.is_blank() and it.char_count() <= 4_000, "Write a note of up to 4,000 characters."

pub type QuestionText = Text
  where not it.is_blank() and it.char_count() <= 2_000, "Ask a question of up to 2,000 characters."

pub type ReplyText = Text
  where not it.is_blank() and it.char_count() <= 4_000, "Give a reply, in up to 4,000 characters."
