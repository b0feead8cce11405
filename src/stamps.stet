// Works out which files a review by hand depends on.
import graph as graphs
import ./go_types { FileId, Graph, TypeId }

fn covered_files(graph: Graph, id: TypeId) -> Set<FileId> {
  var files = Set<FileId>()
  for at in graphs.reachable(graph.go_type(id).declarations, at => graph.declaration(at).names) {
    files.extend(graph.declaration(at).files)
  }

  files
}
