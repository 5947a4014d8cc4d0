// The copies that saves have made of files that others wrote, and how she's told of them.

// The first `seen` of the names came before her last key.
pub type KeptFiles { names: List<Text> = [], seen: Size = 0 }

pub fn KeptFiles.new() -> KeptFiles { KeptFiles {} }

pub fn KeptFiles.add(edit self, take name: Text) { @names.push(name) }

pub fn KeptFiles.mark_seen(edit self) { @seen = @names.size }

pub fn KeptFiles.unseen_notices(self) -> List<Text> { @names[@seen..].map(name => notice(name)) }

pub fn KeptFiles.all_notices(self) -> List<Text> { @names.map(name => notice(name)) }

fn notice(name: Str) -> Text {
  "county.json was changed elsewhere. That one is kept as {name}."
}
