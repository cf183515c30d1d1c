// All that a device can ask of storage, and all that it can hear back.

pub type Request = put(path: Text, contents: List<u8>) | list | get(path: Text) | delete(path: Text)

// A request that failed may have been carried out, or may yet be.
pub type Reply = done | listing(List<Text>) | contents(List<u8>) | not_found | failed

pub type Operation = put | list | get | delete

pub fn Request.operation(self) -> Operation {
  match self {
    :put(_, _) => :put
    :list => :list
    :get(_) => :get
    :delete(_) => :delete
  }
}
