// What the proof of `earlier_names` knows of a Pairing on the way.
part of snapshots

spec fn Pairing.has_untouched_files(self) -> Bool {
  every name, file in @after {
    if @before.get(name) == file { @names.get(name) == name }
  }
}

// None of these files is like an unclaimed one in this way. Only three ways matter to the claims.
spec fn Pairing.has_used_up(self, likeness: Likeness, names: [Text]) -> Bool {
  every name in names {
    every old_name in @unclaimed {
      match likeness {
        :untouched => name != old_name or @after.get(name) != @before.get(old_name)
        :displaced => not have_same_contents(@before, old_name, @after, name)
        :edited => name != old_name
        else => true
      }
    }
  }
}

// Every pair has the same contents, and so do the two lists of files that are left.
spec fn Pairing.is_balanced(self) -> Bool {
  (every name, old_name in @names { have_same_contents(@before, old_name, @after, name) })
    and every contents: List<u8> {
      copies(contents, @unclaimed, @before) == copies(contents, @unpaired, @after)
    }
}

spec fn Pairing.would_keep_contents(self, at: Int, old_at: Int) -> Bool {
  @unpaired.get(at) is some(name)
    and @unclaimed.get(old_at) is some(old_name)
    and have_same_contents(@before, old_name, @after, name)
}

// This is `start` with more pairs, which were made for `likeness`.
spec fn Pairing.continues(self, start: Pairing, likeness: Likeness) -> Bool {
  identical(@before, start.before)
    and identical(@after, start.after)
    and (every name, old_name in start.names { @names.get(name) == old_name })
    and (every name in @unpaired { start.unpaired.has(name) })
    and (every old_name in @unclaimed { start.unclaimed.has(old_name) })
    and (if likeness is :untouched {
      every name, old_name in @names { start.names.has(name) or name == old_name }
    })
    and (if likeness is not :edited or start.has_used_up(:displaced, start.unpaired) {
      if start.is_balanced() { @is_balanced() }
    })
}

// While it's balanced, each file that's left has one in the other list with the same contents.
proof fn has_counterparts(pairing: Pairing) {
  spec before = pairing.before
  spec after = pairing.after
  claim if pairing.is_balanced() {
    every name in pairing.unpaired {
      any old_name in pairing.unclaimed { have_same_contents(before, old_name, after, name) }
    }
  }

  claim if pairing.is_balanced() {
    every old_name in pairing.unclaimed {
      any name in pairing.unpaired { have_same_contents(before, old_name, after, name) }
    }
  }
}
