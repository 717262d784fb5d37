import ./samples { id_of, tree_of }

test "removing a branch is as if it had never been put on any drive" {
  tree = tree_of([("a/x/1", 100), ("a/x/2", 200), ("a/x/3", 300), ("a/4", 400), ("5", 500)])
  children = List.filled_by(tree.entries.size, parent => {
    List
      .filled_by(tree.entries.size, id => EntryId(id))[1..]
      .filter(id => tree.entries[id].parent == parent)
  })

  // Drive 0 keeps the folder a, drive 1 only the root, and drive 2 nothing.
  var without = Loading(tree, List.filled(3, Drive { capacity: 1_000_000 }), 1000)
  _ = without.put_whole(id_of(tree, "a/4"), 0)
  _ = without.put_whole(id_of(tree, "5"), 1)

  var loading = copy without
  for drive in 0..3 { _ = loading.put_whole(id_of(tree, "a/x/{drive + 1}"), drive) }
  loading.remove(["a/x", "a/x/1", "a/x/2", "a/x/3"].map(path => id_of(tree, path)), children)
  expect loading.assignment.pieces == without.assignment.pieces and loading.free == without.free
}
