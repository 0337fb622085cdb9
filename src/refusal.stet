// Why a request was refused. A refused request changes nothing.

pub type Refusal = name_in_use(Text) | full(what: Text, limit: Int)

// The reply, whose last line is `REFUSED`, a word for programs, and a sentence for people.
pub fn Refusal.reply(self) -> Text {
  match self {
    :name_in_use(name) => "REFUSED exists the name {name} is in use\n"
    :full(what, limit) => "REFUSED full there's only room for {limit} {what}\n"
  }
}
