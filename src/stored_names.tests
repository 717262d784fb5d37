import system
import ./samples { id_of, tree_of }

fn stored_paths(paths: [Text]) -> List<Text> {
  tree = tree_of(paths.map(path => (copy path, Size(0))))
  names = StoredNames(tree)
  paths.map(path => names.path(tree, id_of(tree, path)))
}

test "ordinary names are kept" {
  expect stored_paths(["a/Résumé 1.doc", "b/résumé 1.doc"]) == ["a/Résumé 1.doc", "b/résumé 1.doc"]
}

test "a name that FAT refuses gets a stand-in" {
  expect stored_paths(["10:30/a?", "end."]) == ["10_30~1/a_~3", "end.~2"]
  expect stored_paths([system.decode_file_name([0xff, '\n'])]) == ["__~1"]
}

test "names that differ only in case are kept apart" {
  expect stored_paths(["É", "é", "A/x", "a/x"]) == ["É", "é~4", "A/x", "a~2/x"]
}

test "a piece's name is short enough, and isn't a real file's" {
  long = "x".repeat(255)
  tree = tree_of([("a", 0), ("a~1.part1", 0), (long, 0)])
  names = StoredNames(tree)
  expect names.piece_path(tree, 1, 0) == "a~1.part1" and names.path(tree, 2) == "a_1.part1~2"
  expect names.piece_path(tree, 3, 9) == "{long[..200]}~3.part10"
}
