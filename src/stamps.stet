// Sums up the files that a review by hand depends on, so that a change to any of them shows.
import codec
import graph as graphs
import sha256
import unicode
import ./go_types { FileId, Graph, TypeId }

const digit_count = 16

// `files` has the names of the covered files, in the order that they're hashed.
pub data Stamp { digits: Text, files: List<Text> }

pub fn of_type(graph: Graph, id: TypeId) -> Stamp {
  files = covered_files(graph, id)
    .map(at => (as_printed(graph.file(at).name), graph.file(at).sha256))
    .sorted()
  listing = files.map(((name, hash)) => "{hash}  {name}\n").join("")
  Stamp {
    digits: codec.hex(sha256.sha256(listing))[..digit_count],
    files: files.map(((name, _)) => name),
  }
}

pub fn is_well_formed(digits: Str) -> Bool {
  digits.size == digit_count and digits.bytes.all(byte => byte is '0'..='9' | 'a'..='f')
}

// The report's table replaces a tab or a newline in a file's name.
fn as_printed(name: Str) -> Text { unicode.format_table([[name]], []).trim_suffix("\n") }

fn covered_files(graph: Graph, id: TypeId) -> Set<FileId> {
  var files = Set<FileId>()
  for at in graphs.reachable(graph.go_type(id).declarations, at => graph.declaration(at).names) {
    files.extend(graph.declaration(at).files)
  }

  files
}
