// Loads the Go types in testdata/cases, for other modules' tests.
import grants
import ./go_types { Field, Graph, TypeId }
import ./loader { Loader, TypeName }

pub data Case { graph: Graph, root: TypeId }

pub fn load(folder: Str, name: Str) -> Case {
  names = [TypeName { import_path: "cases/{folder}", name }]
  loaded = Loader.load(grants.readable("testdata/cases"), names)
  Case { graph: loaded.graph, root: loaded.roots[0] }
}

pub fn Case.declared_fields(self) -> List<Field> {
  :struct(ids) = @graph.go_type(@root).shape else panic("the case isn't a struct")
  ids.map(id => @graph.field(id))
}
