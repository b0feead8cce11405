// Sums up the files that a review by hand depends on, so that a change to any of them shows.
import codec
import graph as graphs
import sha256
import ./go_types { DeclarationId, FileId, Graph, TypeId }
import ./tables

const digit_count = 16

// `files` has the names of the covered files, in the order that they're hashed.
pub data Stamp { digits: Text, files: List<Text> }

pub fn of_type(graph: Graph, id: TypeId) -> Stamp {
  files = covered_files(graph, id)
    .map(at => (tables.as_printed(graph.file(at).name), graph.file(at).sha256))
    .sorted()
  listing = files.map(((name, hash)) => "{hash}  {name}\n").join("")
  Stamp {
    digits: codec.hex(sha256.sha256(listing))[..digit_count],
    files: files.map(((name, _)) => name),
  }
}

pub fn is_well_formed(digits: Str) -> Bool {
  digits.size == digit_count and digits.bytes.all(byte => byte is '0'..='9' | 'a'..='f')
}

fn covered_files(graph: Graph, id: TypeId) -> Set<FileId> {
  claim every file: FileId {
    result.has(file) == any at in covered_declarations(graph, id) { files_of(graph, at).has(file) }
  }

  declarations = covered_declarations(graph, id)
  var files = Set<FileId>()
  for done, at in declarations {
    invariant every file: FileId {
      files.has(file) == any i in 0..done { files_of(graph, declarations[i]).has(file) }
    }

    files.extend(graph.declaration(at).files)
  }

  files
}

fn covered_declarations(graph: Graph, id: TypeId) -> List<DeclarationId> {
  // It has the type and its arguments, and all that they name, to any depth.
  claim every start in graph.go_type(id).declarations { result.has(start) }
  claim every outer in result {
    every inner in names_in(graph, outer) { result.has(inner) }
  }

  // It has nothing else, so no review comes due for a file that it doesn't depend on.
  claim every at, inner in result {
    graph.go_type(id).declarations.has(inner)
      or any earlier in 0..at { names_in(graph, result[earlier]).has(inner) }
  }

  graphs.reachable(graph.go_type(id).declarations, at => named_by(graph, at)).keys()
}

fn named_by(graph: Graph, id: DeclarationId) -> List<DeclarationId> {
  claim result == names_in(graph, id)

  graph.declaration(id).names
}

spec fn names_in(graph: Graph, id: DeclarationId) -> [DeclarationId] {
  declaration = graph.declarations.get(Int(id)) else return []
  declaration.names
}

spec fn files_of(graph: Graph, id: DeclarationId) -> [FileId] {
  declaration = graph.declarations.get(Int(id)) else return []
  declaration.files
}
