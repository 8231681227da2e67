// Why a request was rejected. The client gets "ERR", the case's word and the advice.
pub table Rejection | advice: Str {
  unknown           | "that isn't a command"
  usage             | "the arguments don't fit the command"
  token             | "that isn't a feed reader's token"
  throttled         | "there have been too many wrong tokens, so try later"
  login             | "a feed reader has to send LOGIN first"
  not_editor        | "an editor has to send LOGIN first"
  encoding          | "a request has to be UTF-8"
  long              | "a request is at most 4096 bytes"
  time              | "a time looks like 2027-03-01T13:00:00+04:00"
  outlet            | "an outlet's name is 1 to 200 bytes, with no control characters"
  headline          | "a headline is 1 to 1000 bytes, with no control characters"
  old               | "that was published more than 15 days ago"
  future            | "that is dated more than a day from now"
  quota             | "that outlet has too many headlines in that hour"
  full              | "there are too many headlines in that hour"
  missing           | "there's no such story"
  over              | "that story is over"
  nothing           | "none of the story's headlines has that phrase"
  thin              | "the rest of the story wouldn't have three timely voices within an hour"
  edit_down         | "the edit may not have been saved, so send it again later"
  down              | "the headline may not have been saved, so send it again later"
}

// An edit is refused with the same words as a PUSH, but with advice of its own.
pub fn Rejection.word(self) -> Str {
  match self {
    :not_editor => Rejection.login.name
    :edit_down => Rejection.down.name
    else => @name
  }
}
