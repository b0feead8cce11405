// Reads Go source with go/parser and go/types. loader.go answers the port.
import glue
import grants
import ./go_types { Graph, TypeId }

// `name` may have type arguments, as in Page[Permit].
pub data TypeName { import_path: Text, name: Text }

pub TypeName is Ordered

// `roots` has the id of each type that was asked for, in order.
pub data Loaded { graph: Graph, roots: List<TypeId> }

pub port Loader {
  // Fails on any error in the declarations that it reads, as one could hide a field or a method.
  // `extra_grant` is the folder that --goroot-src names. A grant can't be optional, so to grant
  // nothing more, pass `go_root` again.
  load(
    module_folder: grants.Readable,
    go_root: grants.Readable,
    extra_grant: grants.Readable,
    tag_lists: [Text],  // Each is written as for `go build -tags`.
    has_cgo: Bool?,     // If it isn't known, loading fails wherever that matters.
    names: [TypeName],
  ) readonly -> Loaded fails glue.LibraryError
    guarded claim if succeeds { result.roots.size == names.size }
}
