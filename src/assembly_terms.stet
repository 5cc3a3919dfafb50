// Proves that the checks in assembly.stet, which each look at one chunk, make a whole tree sound.

part of tree

// This chunk is as it would be in a map's tree, though it needn't be the root.
pub spec fn Chunk.is_subtree(self, config: Config<K, V>) -> Bool {
  opaque
  @is_ordered(config)
    and @is_fresh(config)
    and @digest is not none
    and every key: K { @is_right_at(key, config) }
}

pub spec fn are_subtrees<K: Copy + Owned, V: Copy + Owned>(
  chunks: [Chunk<K, V>],
  config: Config<K, V>,
) -> Bool {
  every chunk in chunks { chunk.is_subtree(config) }
}

// A key makes the cuts that its rank calls for. If that's above this chunk's level, the chunk ends
// there.
spec fn Chunk.is_right_at(self, key: K, config: Config<K, V>) -> Bool {
  item = @item_at(key, config) else return @cut_level(key, config) == 0
  item.is_fresh(config)
    and if item.rank <= @level {
      @cut_level(key, config) == item.rank
    } else {
      @cut_level(key, config) == 0 and @ends_by(key, config)
    }
}

// `ending` is this chunk's one item whose rank is above its level, or none if it has no such item.
spec fn Chunk.has_ending(self, ending: Item<K, V>?, config: Config<K, V>) -> Bool {
  (if ending is some(item) {
    item.rank > @level and identical(@item_at(item.entry().key, config), ending)
  })
    and every key: K {
      if @item_at(key, config) is some(item) and item.rank > @level {
        identical(ending, some(item))
      }
    }
}

// This chunk has `key`, whose rank makes it a cut of the branch just above.
spec fn Chunk.is_cut_at(self, key: K, config: Config<K, V>) -> Bool {
  @item_at(key, config) is some(item) and item.rank == @level + 1
}

pub spec fn PartialBranch.is_valid(self, config: Config<K, V>) -> Bool {
  @children.size == @cuts.size + 1
    and cuts_ascend(@cuts, config)
    and (every i in 0..@children.size { @children[i].level == @children[0].level })
    and (every i in 0..@children.size { @children[i].is_subtree(config) })
    and (every i in 0..@cuts.size { @children[i].is_cut_at(@cuts[i], config) })
    and (every i in 0..@cuts.size { @children[i].ends_by(@cuts[i], config) })
    and every i in 0..@cuts.size { @children[i + 1].starts_after(@cuts[i], config) }
}

pub proof fn root_is_subtree<K: Copy + Owned, V: Copy + Owned>(
  root: Chunk<K, V>,
  config: Config<K, V>,
) {
  require root.is_sound(config), root.digest is not none
  claim root.is_subtree(config)
}

pub proof fn children_are_subtrees<K: Copy + Owned, V: Copy + Owned>(
  parent: Chunk<K, V>,
  config: Config<K, V>,
) {
  require parent.is_subtree(config)
  claim if parent.body is :branch(_, children) {
    every i in 0..children.size { children[i].is_subtree(config) }
  }

  claim every child in parent.children() { child.is_subtree(config) }

  if parent.body is :branch(cuts, children) {
    prove every i in 0..children.size { children[i].is_subtree(config) } by {
      prove every key: K { children[i].is_right_at(key, config) } by {
        child_is_right(parent, cuts, children, i, key, config)
      }
    }
  }
}

pub proof fn some_are_subtrees<K: Copy + Owned, V: Copy + Owned>(
  picked: [Chunk<K, V>],
  chunks: [Chunk<K, V>],
  config: Config<K, V>,
) {
  require are_subtrees(chunks, config)
  require every each in picked {
    any chunk in chunks { identical(each, chunk) }
  }

  claim are_subtrees(picked, config)
}

pub proof fn some_children_are_subtrees<K: Copy + Owned, V: Copy + Owned>(
  picked: [Chunk<K, V>],
  parents: [Chunk<K, V>],
  config: Config<K, V>,
) {
  require are_subtrees(parents, config)
  require every each in picked {
    any parent in parents {
      any child in parent.children() { identical(each, child) }
    }
  }

  claim are_subtrees(picked, config)

  prove every parent in parents { are_subtrees(parent.children(), config) } by {
    children_are_subtrees(parent, config)
  }
}

proof fn child_is_right<K: Copy + Owned, V: Copy + Owned>(
  parent: Chunk<K, V>,
  cuts: [K],
  children: [Chunk<K, V>],
  at: Int,
  key: K,
  config: Config<K, V>,
) {
  require parent.is_ordered(config), parent.is_branch_of(cuts, children), 0 <= at < children.size
  require parent.is_right_at(key, config)
  claim children[at].is_right_at(key, config)

  child_has_its_share(parent, cuts, children, at, key, config)
  if at < cuts.size and ties(cuts[at], key, config) {
    tied_keys_are_alike(children[at], cuts[at], key, config)
  }
}

proof fn parent_is_right<K: Copy + Owned, V: Copy + Owned>(
  parent: Chunk<K, V>,
  cuts: [K],
  children: [Chunk<K, V>],
  key: K,
  config: Config<K, V>,
) {
  spec at = cut_slot(cuts, key, config)

  require parent.is_ordered(config), parent.is_branch_of(cuts, children)
  require children[at].is_right_at(key, config)
  require if at < cuts.size {
    children[at].is_cut_at(cuts[at], config)
  } else {
    not children[at].is_cut_at(key, config)
  }

  claim parent.is_right_at(key, config)

  if at < cuts.size {
    if ties(cuts[at], key, config) { tied_keys_are_alike(children[at], cuts[at], key, config) }

    // The child has its cut, so it can't end at an earlier key.
    nothing_is_past_a_bound(children[at], key, cuts[at], config)
  }
}

proof fn branch_ends_with_last_child<K: Copy + Owned, V: Copy + Owned>(
  parent: Chunk<K, V>,
  cuts: [K],
  children: [Chunk<K, V>],
  ending: Item<K, V>?,
  config: Config<K, V>,
) {
  require parent.is_ordered(config), parent.is_branch_of(cuts, children)
  require every key: K { parent.is_right_at(key, config) }
  require children[cuts.size].has_ending(ending, config)
  claim parent.has_ending(ending, config)

  if ending is some(item) {
    child_has_its_share(parent, cuts, children, cuts.size, item.entry().key, config)
  }
}

spec fn Chunk.last_ranked(self) -> Item<K, V>? {
  match @body {
    :leaf(items) => if items.last() is some(last) and last.rank > 0 { last } else { none }
    :branch(_, children) => if children.size > 0 {
      children[children.size - 1].last_ranked()
    } else {
      none
    }
  }
}

// So to find the item that ends a chunk, it's enough to look down its right edge.
proof fn ending_is_last<K: Copy + Owned, V: Copy + Owned>(
  chunk: Chunk<K, V>,
  config: Config<K, V>,
) {
  require chunk.is_subtree(config)
  decreases chunk.level
  claim chunk.has_ending(chunk.last_ranked(), config)

  if chunk.body is :branch(cuts, children) {
    children_are_subtrees(chunk, config)
    ending_is_last(children[cuts.size], config)
    branch_ends_with_last_child(chunk, cuts, children, chunk.last_ranked(), config)
  }
}

pub spec fn Chunk.is_root(self) -> Bool { @last_ranked() is none and @body is not :branch([], _) }

pub proof fn root_is_sound<K: Copy + Owned, V: Copy + Owned>(
  root: Chunk<K, V>,
  config: Config<K, V>,
) {
  require root.is_subtree(config), root.is_root()
  claim root.is_sound(config)

  ending_is_last(root, config)
}

proof fn branch_is_right<K: Copy + Owned, V: Copy + Owned>(
  branch: Chunk<K, V>,
  partial: PartialBranch<K, V>,
  config: Config<K, V>,
) {
  require partial.is_valid(config), branch.is_branch_of(partial.cuts, partial.children)
  require branch.level == partial.children[0].level + 1, branch.digest is none
  require if branch.last_ranked() is some(item) { item.rank > branch.level }
  claim branch.is_ordered(config) and branch.is_fresh(config)
  claim every key: K { branch.is_right_at(key, config) }

  ending_is_last(partial.children[partial.cuts.size], config)
  prove every key: K { branch.is_right_at(key, config) } by {
    parent_is_right(branch, partial.cuts, partial.children, key, config)
  }
}

proof fn rehash_makes_subtree<K: Copy + Owned, V: Copy + Owned>(
  hashed: Chunk<K, V>,
  before: Chunk<K, V>,
  config: Config<K, V>,
) {
  require before.is_ordered(config), before.is_fresh(config), hashed.is_rehash_of(before, config)
  require every key: K { before.is_right_at(key, config) }
  claim hashed.is_subtree(config)
}
