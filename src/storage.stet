// Simulated file storage. It knows nothing of notes, and its listings lag behind its files.
import sorted { SortedMap, SortedSet }
import ./requests { Reply, Request }

pub type Storage {
  pub readonly files: Map<Text, List<u8>> = Map(),
  pub readonly used_bytes: Int = 0,
  pub readonly peak_bytes: Int = 0,
  index: SortedSet<Text> = SortedSet.new(),                 // what a listing is made from
  refreshes: SortedMap<Int, List<Text>> = SortedMap.new(),  // paths to index again, by tick
  lagging: Map<Text, List<Update>> = Map(),                 // by path, oldest first
  hidden: Set<Text> = Set(),
}

// A put or a delete that listings won't show until the tick `due`.
data Update { is_put: Bool, due: Int }

pub fn Storage.new() -> Storage { Storage {} }

// Carries out a request at the tick `now`. A put or a delete takes effect at once, but listings
// don't show that for another `lag` ticks.
pub fn Storage.handle(edit self, request: Request, now: Int, lag: Int) -> Reply {
  // Only a put or a delete changes a file, and only the one that it names.
  claim every path: Text {
    match request {
      :put(target, contents) if target == path => @files.get(path) == contents
      :delete(target) if target == path => not @files.has(path)
      else => @files.get(path) == (old @files).get(path)
    }
  }

  claim if result is :contents(contents) { request is :get(path) and @files.get(path) == contents }

  @refresh_index(now)
  match request {
    :put(path, contents) => {
      @remove(path)
      @files[path] = contents
      @used_bytes += contents.size
      @peak_bytes = max(@peak_bytes, @used_bytes)
      @show_later(path, Update { is_put: true, due: now + lag })
      :done
    }
    :list => :listing(@index.keys().filter(path => not @is_hidden(path)))
    :get(path) => if @files.get(path) is some(contents) { :contents(contents) } else { :not_found }
    :delete(path) => {
      @remove(path)
      @show_later(path, Update { is_put: false, due: now + lag })
      :done
    }
  }
}

fn Storage.remove(edit self, path: Str) {
  if @files.swap_remove(path) is some(contents) { @used_bytes -= contents.size }
}

fn Storage.show_later(edit self, path: Str, update: Update) {
  @lagging.get_or_insert(path, []).push(update)
  @refreshes.get_or_insert(update.due, []).push(path)
}

fn Storage.refresh_index(edit self, now: Int) {
  while @refreshes.first() is some(next) and next.key <= now {
    due = @refreshes.pop_first() else panic("there's a first entry")
    for path in due.value { @refresh(path, now) }
  }
}

// Shows the file's latest update that's due. Any that it has overtaken will never show.
fn Storage.refresh(edit self, path: Text, now: Int) {
  edit updates = @lagging.get(path) else return
  latest = updates.find_last_where(update => update.due <= now) else return
  _ = if updates[latest].is_put { @index.add(path) } else { @index.remove(path) }
  updates.remove_range(0, latest + 1)
  if updates.is_empty() { _ = @lagging.swap_remove(path) }
}

// Leaves a file, or everything in a folder, out of listings until `unhide`.
pub fn Storage.hide(edit self, path: Str) { @hidden.add(path.trim_suffix("/")) }

pub fn Storage.unhide(edit self) { @hidden.clear() }

fn Storage.is_hidden(self, path: Str) -> Bool {
  if @hidden.has(path) { return true }
  (folder, name) = path.cut_last('/')
  name is not none and @is_hidden(folder)
}
