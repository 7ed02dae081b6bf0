// Why a request was refused. A refused request changes nothing.
pub table Refusal | advice: Str {
  unknown         | "that isn't a command, try HELP"
  bad_name        | "a name is 1 to 32 lower-case letters, digits or dashes"
  exists          | "a client already has that name"
  full            | "there's no room for another client"
}

pub fn Refusal.reply(self) -> Text { "ERR {@name} {@advice}\n" }
