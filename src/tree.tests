import ./samples { entry, id_of, tree_of }

fn is_tree(below_root: [Entry]) -> Bool {
  Tree.of([entry(root, "", :folder)] + below_root) is not none
}

test "a tree knows its paths and its size" {
  tree = tree_of([("b/c/d", 5), ("a", 2)])
  expect List.filled_by(5, id => tree.path(id)) == ["", "a", "b", "b/c", "b/c/d"]
  expect tree.up_to_root(id_of(tree, "b/c/d")) == [4, 3, 2, 0]
  expect tree.total_size == 7
}

test "a name can't lead out of its folder" {
  expect is_tree([entry(root, "..a", :file(1))])
  expect not is_tree([entry(root, each("", ".", "..", "a/b", "/a", "a\0"), :file(1))])
}

test "only an earlier folder can be a parent" {
  expect is_tree([entry(root, "a", :folder), entry(1, "b", :file(1))])
  expect not is_tree([entry(root, "a", :link("/etc".bytes)), entry(1, "b", :file(1))])
  expect not is_tree([entry(each(1, 2, 99), "a", :folder)])
}

test "no path appears twice" {
  expect not is_tree([entry(root, "a", :folder), entry(root, "a", :file(1))])
  expect not is_tree([entry(root, "a", :folder), entry(1, "b", :folder), entry(root, "a", :folder)])
}

test "a tree has a folder for its root, and a size that can be counted" {
  expect Tree.of([]) is none and Tree.of([entry(root, "", :file(1))]) is none
  expect not is_tree([entry(root, "a", :file(Size.largest())), entry(root, "b", :file(1))])
}
