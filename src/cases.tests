// Loads the Go types in testdata/cases, for other modules' tests.
import grants
import ./approvals
import ./audit { Audit }
import ./go_types { Field, Graph, TypeId }
import ./loader { Loader, TypeName }
import ./sign_offs { Ledger }

pub data Case { graph: Graph, root: TypeId }

pub fn load(folder: Str, name: Str, build_tags: [Text] = []) -> Case {
  names = [TypeName { import_path: "cases/{folder}", name }]
  loaded = Loader.load(
    grants.readable("testdata/cases"),
    grants.readable("testdata/goroot"),
    grants.readable("testdata/goroot"),
    build_tags,
    true,
    names,
  )
  Case { graph: loaded.graph, root: loaded.roots[0] }
}

// Audits a type against a list that approves `keys`.
pub fn audited(folder: Str, name: Str, keys: [Str]) -> Audit {
  Case { graph, root } = load(folder, name)
  approved = approvals.parse("{folder}.{name}\n {keys.join("\n ")}")
  audit.of_type(graph, root, approved.approvals[0])
}

// A ledger in which no review is signed off.
pub fn unsigned() -> Ledger {
  sign_offs.judge(Graph { types: [], fields: [], declarations: [], files: [] }, [], Map())
}

pub fn Case.declared_names(self) -> List<Text> { @declared_fields().map(field => field.name) }

pub fn Case.type_of_field(self, at: Size) -> Case {
  Case { graph: @graph, root: @declared_fields()[at].type_id }
}

pub fn Case.declared_fields(self) -> List<Field> {
  :struct(ids) = @graph.go_type(@root).shape else panic("the case isn't a struct")
  ids.map(id => @graph.field(id))
}
