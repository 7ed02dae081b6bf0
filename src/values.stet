// What people type. Each rule is part of its type, so it's checked once, where the value comes in.
import time

const max_name_size = 32
const max_message_size = 4_096
const max_prepaid = 1_000_000 * 3_600
const max_limit = 8 * 3_600

// All the seconds that a client has ever paid for, and a payment or a correction to them.
pub type Prepaid = Int where 0 <= it <= max_prepaid
pub type Credit = Int where -max_prepaid <= it <= max_prepaid

// The most seconds that a job may cost.
pub type JobLimit = Int where 1 <= it <= max_limit

// What `--attention` sets: how long after a `READ`, or after a job's limit, her reply still bills
// it.
pub type AttentionLimit = Duration where it > 0s

// A client's name. It's one word, so it can't pass for more than one field of a reply.
pub type Name = Text where is_name(it)

fn is_name(text: Str) -> Bool {
  1 <= text.size <= max_name_size and text.bytes.all(c => c is 'a'..='z' | '0'..='9' | '-')
}

// One line of chat. With a carriage return or an escape, it could pass for someone else's.
pub type Message = Text where is_message(it)

fn is_message(text: Str) -> Bool {
  1 <= text.size <= max_message_size
    and text.chars.all(c => c == '\t' or not c.is_unsafe_to_print())
}

// Both ends are included.
pub data LineRange { first: Size, last: Size } where 1 <= first <= last
pub data Period { first: time.Date, last: time.Date } where first <= last

pub fn Period.has(self, at: Moment) -> Bool { @first <= time.date(at) <= @last }
