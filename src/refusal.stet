// Why a request was refused. A refused request changes nothing.
pub table Refusal | code: Str    | advice: Str {
  unknown         | "unknown"    | "that isn't a command, try HELP"
  bad_name        | "bad_name"   | "a name is 1 to 32 lower-case letters, digits or dashes"
  exists          | "exists"     | "a client already has that name"
  full            | "full"       | "there's no room for another client"
  missing         | "missing"    | "no client has that name"
  no_charge       | "no_charge"  | "no charge on their timesheet has that reply number, but another clock may still be holding it up"
  no_job          | "no_job"     | "that client has no open job"
  no_clock        | "no_clock"   | "that client has no running READ clock"
  too_long        | "too_long"   | "that line is too long"
  backlog         | "backlog"    | "too many of your lines are waiting for an answer"
  bad_text        | "bad_text"   | "a message is 1 to 4096 bytes of UTF-8, with no control characters"
  bad_amount      | "bad_amount" | "write whole seconds, as in 10h, 1h30m or -45s"
  bad_time_spent  | "bad_amount" | "write whole seconds, at least 1s and less than --attention, as in 19m"
  bad_limit       | "bad_limit"  | "a job's limit is whole seconds from 1s to 8h, as in 45m or 1h30m"
  range           | "range"      | "prepaid time has to stay between 0 and a million hours"
  bad_lines       | "bad_lines"  | "give the first line's number and then the last's, as in 3 7"
  bad_days        | "bad_days"   | "give the first day and then the last, as in 2027-01-01 2027-01-31"
}

pub fn Refusal.reply(self) -> Text { "ERR {@code} {@advice}\n" }

// `SPENT` shares a code with `CREDIT`, but would refuse the amounts that its advice suggests.
expect Refusal.all.filter(refusal => refusal.code != refusal.name) == [:bad_time_spent]
expect Refusal.bad_time_spent.code == Refusal.bad_amount.code

// Why a connection that had signed in is being closed.
pub table Dismissal | why: Str {
  quit              | "goodbye"
  rekeyed           | "your token has been replaced"
  replaced          | "you signed in somewhere else"
}
