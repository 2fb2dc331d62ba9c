// Corrects the reports of saves for workflows that started out with their base files' jobs.
//
// Such a workflow also has its base file's warnings, which nobody has been told of. So they mustn't
// count as old news once the workflow turns out to have them too.
part of workflows

// The workflows whose own warnings are still to be told.
internal type Untold { names: Set<Text> = Set() }

internal fn Untold.new() -> Untold { Untold {} }
internal fn Untold.is_empty(self) -> Bool { @names.is_empty() }

// Returns the files whose warnings a comparison may leave out.
internal fn Workflows.untold(self, unread: Set<Text>) -> Untold {
  Untold { names: Set.of(@by_name.keys().filter(name => not @can_tell_all(name, unread))) }
}

fn Workflows.can_tell_all(self, name: Str, unread: Set<Text>) -> Bool {
  current = @by_name[name]
  not unread.has(name) and (current.problem is none or current.expansion.cancelled.is_empty())
}

// Follows the files through the `updates` that led to `all`, and adds any warnings that are now
// due.
internal fn Untold.tell(edit self, edit updates: List<Update>, all: Workflows, unread: Set<Text>) {
  var arrived = List<Text>()
  for update in updates {
    if update.event is :deleted { @names.swap_remove(update.name) }
    if update.event is :renamed(from) and @names.swap_remove(from) { arrived.push(update.name) }
  }

  @names.extend(arrived)
  for edit update in updates {
    if @names.has(update.name) and unread.has(update.name) { update.problem = none }
  }

  for name in @names.keys().filter(name => all.can_tell_all(name, unread)) {
    @names.swap_remove(name)
    found = updates.find_where(update => update.name == name and update.event is not :deleted)
    update = if found is some(at) { updates.remove(at) } else { Update { name, event: :edited } }
    updates.push(all.by_name[name].with_warnings(update, told: Set()))
  }

  put_in_order(edit updates)
}
